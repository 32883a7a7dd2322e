// The old decisions that are most worth tunnel time.
import ../place
import ../rules/config_draft { ConfigDraft }
import ../rules/family { ConfigId }
import ../rules/retests { Retest }
import ../state
import ./config_dialog { open_config }
import ./figures { Gain, Scatter }

fn plan(retest: Retest) {
  first = state.season.family.entry(retest.config)
  today = state.name_of(state.season.current)
  open_config(ConfigDraft {
    name: if retest.is_adopted {
      "{today} without {first.name}"
    } else {
      "{today} with {first.name}"
    },
    parent: state.season.current,
    area: first.area,
    removed: retest.reversal.removed.keys(),
    fitted: retest.reversal.fitted.keys(),
  })
}

// The configuration that would settle this, if it has been added already.
fn planned(retest: Retest) -> ConfigId? {
  current = state.season.current
  state.season.family.entries()
    .first_where(entry => entry.parent == current and entry.change.same_as(retest.reversal))?.id
}

fn age_of(retest: Retest) -> Text {
  if retest.changes_since == 0 { return "Nothing else has changed since" }
  nearby = if retest.changes_nearby > 0 { ", {retest.changes_nearby} in the same area" } else { "" }
  "{retest.changes_since.with_noun("change")} to the car since{nearby}"
}

pub view RetestsScreen() {
  retests = state.analysis.retests

  <hgroup>
    <h1>"Worth retesting"</h1>
    <p>
      "Old decisions, ranked by what reversing each could plausibly win, and by how much the car has changed since. A retest on today's car takes one off the list."
    </p>
  </hgroup>
  if retests.is_empty() {
    <div class="empty">
      <h2>"No decision is in doubt"</h2>
      <p>"Close calls and provisional results appear here once the car has moved on from them."</p>
    </div>
  } else {
    <ol class="retests">
      for i, retest in retests key retest.config { <RetestRow retest={retest} rank={i + 1}/> }
    </ol>
  }
}

view RetestRow(retest: Retest, rank: Int) {
  name = state.name_of(retest.config)

  <li class="card">
    <span class="rank" aria-hidden="true">"{rank}"</span>
    <div class="about">
      <h2><a href={place.of_config(retest.config)}>{name}</a></h2>
      <p class="reason">
        {retest.reason()}
        if retest.vanished_in is some(id) {
          ": " <a href={place.of_screen(:combinations)}>{state.name_of(id)}</a>
        }
      </p>
      <small class="muted history">
        if retest.finding is not none {
          "Measured " <Gain finding={retest.finding}/><Scatter finding={retest.finding}/> " · "
        }
        {age_of(retest)}
      </small>
    </div>
    <p class="stake">
      <strong>"{retest.priority()}"</strong>
      <small class="muted">"{retest.stake} {state.unit} at stake × {retest.weight()} weight"</small>
    </p>
    if retest.step_to_rerun is some(step) {
      <a class="button" href={place.of_config(step)} aria-label="Run {name} again">
        "Run it again"
      </a>
    } else if planned(retest) is some(id) {
      <a
        class="button ghost"
        href={place.of_config(id)}
        aria-label="See the planned retest of {name}"
      >
        "Planned"
      </a>
    } else {
      <button aria-label="Plan a retest of {name}" on.click={plan(retest)}>"Plan a retest"</button>
    }
  </li>
}
