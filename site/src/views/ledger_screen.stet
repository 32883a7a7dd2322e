// The first screen, which says whether the season adds up.
import ../state
import ./answer { SeasonAnswer }
import ./car { Car }
import ./highlights { Highlights }
import ./steps { Steps }

pub view LedgerScreen() {
  ledger = state.analysis.ledger

  <div class="hero dark">
    <SeasonAnswer ledger={ledger}/>
    <Car ledger={ledger}/>
  </div>
  <Highlights/>
  <div class="stack branch">
    <hgroup>
      <h2>"The adopted branch"</h2>
      <p>
        "Each step is measured against the one before. A dashed outline is a gain that was promised, and isn't booked."
      </p>
    </hgroup>
    <Steps steps={ledger.steps}/>
  </div>
}
