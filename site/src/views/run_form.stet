// The form that logs a session's next run.
import icons { Icon }
import ../rules/config_draft { ConfigDraft }
import ../rules/drift
import ./config_dialog { open_config }
import ../rules/evidence { Spot }
import ../rules/family { ConfigId }
import ../rules/parts { change_between }
import ./parts_views { PartsList }
import ../rules/runs { Reading, Session }
import ../state { Problem }
import ./form_parts { ConfigOptions, ProblemNote, ReadingFields, both_readings }

// The configuration for the next run, which other screens can choose ahead of time.
var chosen: ConfigId? = none

// These are outside the form too, so that they outlast a look at another screen.
var downforce: Reading? = none
var drag: Reading? = none
var note = ""

pub fn choose(config: ConfigId) {
  @chosen = config
  Window.focus("next-downforce")
}

pub view RunForm(session: Session, index: Size) {
  var problem: Text? = none

  live label = Spot { session: index, place: session.runs.size }.label()

  fn log_run() {
    config = @chosen else fail Problem { message: "Choose the configuration that was run." }
    (down, back) = both_readings(@downforce, @drag)
    (id, remark) = (session.id, Text(@note.trim()))
    _ = state.change("logging run {@label}", it => it.log_run(id, config, down, back, note: remark))

    // The choice is cleared too, so that a run can't go to the last one's car by habit.
    (@chosen, @downforce, @drag, @note, @problem) = (none, none, none, "", none)
    Window.focus("next-config")
  }

  <form
    class="card"
    aria-label="Next run"
    on.submit={log_run() catch refusal { @problem = refusal.message }}
  >
    <div class="row">
      <h2>"Run {@label}"</h2><Advice session={session}/>
      <button
        type="button"
        class="ghost small end"
        on.click={open_config(ConfigDraft { parent: session.reference })}
      >
        <Icon name={icons.plus}/>"New configuration"
      </button>
    </div>
    <div class="fields">
      <label>
        "Configuration"
        <select id="next-config" value={edit @chosen}>
          <option value="">"Choose…"</option>
          <option value={session.reference}>
            "{state.name_of(session.reference)} (reference)"
          </option>
          <ConfigOptions except={session.reference}/>
        </select>
      </label>
      <ReadingFields id="next-downforce" downforce={edit @downforce} drag={edit @drag}/>
      <label>"Note" <input autocomplete="off" placeholder="Optional" value={edit @note}/></label>
      <button class="primary">"Log run"</button>
    </div>
    if @chosen is some(id) and state.season.family.has(id) {
      <BuildSheet session={session} config={id}/>
    }
    <ProblemNote problem={@problem}/>
  </form>
}

// What should be on the model for this run, and how that differs from the reference car.
view BuildSheet(session: Session, config: ConfigId) {
  family = state.season.family
  parts = family.config(config).parts

  <small class="muted">"Fitted for this run, with any changes from the reference car first"</small>
  <PartsList parts={parts} change={change_between(family.config(session.reference).parts, parts)}/>
  if family.entry(config).parent is some(parent)
      and not session.involves(parent)
      and state.analysis.trials.settled(config) is none {
    <p class="hint warning">
      "To measure its change, run its parent {family.name(parent)} in this session too."
    </p>
  }
}

// Says when the next run ought to be a reference run.
view Advice(session: Session) {
  last_reference = drift.last_reference(session)
  waiting = session.runs[(last_reference else -1) + 1..].count(run => not run.is_struck_out)

  if last_reference is not none and waiting == 0 { return }

  <p class="advice">
    if last_reference is none {
      "Open with the reference car. Any run before it stays provisional. "
    } else {
      "{waiting.with_noun("run is", "runs are")} waiting for a closing reference run. "
    }
    <button type="button" class="link" on.click={choose(session.reference)}>
      "Choose the reference car"
    </button>
  </p>
}
