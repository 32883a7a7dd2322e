// The first few vanished gains and retests, under the season's answer.
import ../place
import ../state
import ./figures { signed }

const most_shown = 3

pub view Highlights() {
  vanished = state.analysis.combinations.filter(found => found.outcome() == :vanished)
  retests = state.analysis.retests

  <div class="columns">
    <div class="card stack vanished">
      <div class="row">
        <h2>"Gains that vanished"</h2>
        <a class="end" href={place.of_screen(:combinations)}>"All combinations"</a>
      </div>
      if vanished.is_empty() {
        <p class="muted">"No combination has fallen short of its parts by more than scatter."</p>
      }
      <ul class="list">
        for found in vanished[..min(vanished.size, most_shown)] {
          <li>
            <div>
              {state.name_of(found.config)}
              <small>
                "Promised {signed(found.promised().gain)}, gave {signed(found.delivered.gain)}"
              </small>
            </div>
            <span class="figure" data-verdict="loss">{signed(found.surplus().gain)}</span>
          </li>
        }
      </ul>
    </div>
    <div class="card stack doubtful">
      <div class="row">
        <h2>"Most worth retesting"</h2>
        <a class="end" href={place.of_screen(:retests)}>"All retests"</a>
      </div>
      if retests.is_empty() { <p class="muted">"No old decision is in doubt."</p> }
      <ul class="list">
        for retest in retests[..min(retests.size, most_shown)] {
          <li>
            <div>{state.name_of(retest.config)}<small>{retest.reason()}</small></div>
          </li>
        }
      </ul>
    </div>
  </div>
}
