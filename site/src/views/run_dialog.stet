// Corrects a run that has been logged.
import widgets/dialog
import ../rules/family { ConfigId }
import ../rules/runs { Reading, Run }
import ../state
import ./form_parts { ConfigOptions, ProblemNote, ReadingFields, both_readings }

pub view RunDialog(run: Run, label: Str, on.close) {
  var was = run
  var config: ConfigId = run.config
  var downforce: Reading? = run.downforce
  var drag: Reading? = run.drag
  var note = run.note
  var problem: Text? = none

  fn save() {
    (down, back) = both_readings(@downforce, @drag)
    original = copy @was
    amended = Run { ..original, config: @config, downforce: down, drag: back, note: @note.trim() }
    state.change("the edit to run {label}", it => it.amend_run(original, amended))
    on.close()
  }

  <dialog.AlertDialog aria-label="Edit run {label}" on.close={on.close()}>
    <form on.submit={save() catch refusal { @problem = refusal.message }}>
      <h2>"Edit run {label}"</h2>
      <label>"Configuration" <select value={edit @config}><ConfigOptions/></select></label>
      <div class="pair"><ReadingFields downforce={edit @downforce} drag={edit @drag}/></div>
      <label>"Note" <input autocomplete="off" value={edit @note}/></label>
      <ProblemNote problem={@problem}/>
      <footer>
        <button type="button" on.click={on.close()}>"Cancel"</button>
        <button class="primary">"Save"</button>
      </footer>
    </form>
  </dialog.AlertDialog>
}
