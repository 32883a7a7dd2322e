// The first screen, which says whether the season adds up.
import ../state
import ./answer { SeasonAnswer }

pub view LedgerScreen() {
  <div class="hero dark">
    <SeasonAnswer ledger={state.analysis.ledger}/>
  </div>
}
