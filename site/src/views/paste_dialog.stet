// Logs several runs at once, from a spreadsheet.
import widgets/dialog
import ../rules/pasted { read_runs }
import ../rules/runs { SessionId }
import ../state { Problem }
import ./form_parts { ProblemNote }

fn log_all(text: Str, session: SessionId) {
  runs = read_runs(text, state.season) catch bad {
    fail Problem { message: "Row {bad.number} {bad.reason}. Nothing was logged." }
  }

  if runs.is_empty() { fail Problem { message: "Paste at least one run." } }
  state.change("pasting {runs.size.with_noun("run")}", it => {
    for run in runs {
      _ = it.log_run(session, run.config, run.downforce, run.drag, note: run.note)
    }
  })
}

pub view PasteDialog(session: SessionId, on.close) {
  var text = ""
  var problem: Text? = none

  fn submit() {
    log_all(@text, session)
    on.close()
  }

  <dialog.AlertDialog class="roomy" aria-label="Paste runs" on.close={on.close()}>
    <form on.submit={submit() catch refusal { @problem = refusal.message }}>
      <h2>"Paste runs"</h2>
      <label>
        "Rows"
        <textarea
          rows="8"
          spellcheck="false"
          placeholder="{state.name_of(state.season.current)}, 340.25, 98.10"
          value={edit @text}
        ></textarea>
        <small>
          "One run to a row, in the order they were made: configuration, downforce, drag, and a note if you like."
        </small>
      </label>
      <ProblemNote problem={@problem}/>
      <footer>
        <button type="button" on.click={on.close()}>"Cancel"</button>
        <button class="primary">"Log these runs"</button>
      </footer>
    </form>
  </dialog.AlertDialog>
}
