// A run-by-run log for a wind tunnel, which shows whether a season of small gains adds up.
import icons { Icon }
import site
import ./rules/lens { Measure }
import ./state
import ./views/ledger_screen { LedgerScreen }

const config = site.Config { base: "./" }

view Page() {
  <div class="shell">
    <header>
      <a class="brand" href="?view=ledger"><Icon name={icons.wind}/>"Gain Ledger"</a>
    </header>
    <main class="flow">
      <SeasonBar/>
      <LedgerScreen/>
    </main>
  </div>
}

view SeasonBar() {
  runs = state.season.sessions.sum(session => session.runs.size)

  <div class="row season-bar">
    <p>
      <strong>{state.season.settings.title}</strong>
      <span class="muted">
        " · {runs.with_noun("run")} · "
        if state.analysis.evidence.scatter is some(scatter) {
          "scatter {scatter} {state.unit}"
        } else {
          "no repeats yet"
        }
      </span>
    </p>
    <div class="segmented end" role="group" aria-label="Judge by">
      for measure in Measure.all {
        <button aria-pressed={state.measure == measure} on.click={state.judge_by(measure)}>
          {measure.label}
        </button>
      }
    </div>
  </div>
}
