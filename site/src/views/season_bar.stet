// The line above every screen, which names the season and chooses what it's judged by.
import ../rules/lens { Measure }
import ../state
import ./files_dialog { download_unreadable }
import ./season_dialog { open_season_dialog }

fn tip_for(measure: Measure) -> Text {
  match measure {
    :downforce => "More downforce is a gain"
    :drag => "Less drag is a gain"
    :net => "Downforce, less {state.lens.drag_cost} × drag"
  }
}

pub view SeasonBar() {
  runs = state.season.sessions.sum(session => session.runs.size)
  scatter = state.analysis.evidence.scatter.map(size => "scatter {size} {state.unit}")

  if state.is_unreadable {
    <p class="alert danger" role="alert">
      <span>
        "The season saved in this browser couldn't be read, so this is the example. Open a downloaded copy from the Season menu. "
        if state.unreadable_texts.last() is some(text) {
          <button class="link" on.click={download_unreadable(text)}>
            "Download the unreadable text"
          </button>
        }
      </span>
    </p>
  }
  <div class="row season-bar">
    <p>
      <strong>{state.season.settings.title}</strong>
      <span class="muted">" · {runs.with_noun("run")} · {scatter else "no repeats yet"}"</span>
    </p>
    if state.season.settings.is_example {
      <span class="badge warning">"Example season"</span>
      <button class="link" on.click={open_season_dialog(:new_season)}>"Start your own"</button>
    }
    <div class="segmented end" role="group" aria-label="Judge by">
      for measure in Measure.all {
        <button
          aria-pressed={state.measure == measure}
          data-tip={tip_for(measure)}
          on.click={state.judge_by(measure)}
        >
          {measure.label}
        </button>
      }
    </div>
  </div>
}
