// Starts a session, or corrects one.
import locale
import router
import time
import widgets/dialog
import widgets/toasts
import ../place
import ../rules/family { ConfigId }
import ../rules/runs { Session, SessionId }
import ../state
import ./form_parts { ConfigOptions, ProblemNote }

// `was` is the session that's being corrected, as it stood when the dialog opened.
data Draft {
  was: Session?,
  title: Text,
  date: time.Date?,
  reference: ConfigId,
  problem: Text? = none,
}

var draft: Draft? = none

pub fn start_session() {
  @draft = Draft {
    was: none,
    title: "",
    date: locale.local_date(Clock.now()),
    reference: state.season.current,
  }
}

pub fn edit_session(session: Session) {
  @draft = Draft {
    was: session,
    title: session.title,
    date: session.date,
    reference: session.reference,
  }
}

fn save(form: Draft) {
  date = form.date else fail state.Problem { message: "Enter the session's date." }
  title = if form.title.is_blank() { "Tunnel session" } else { form.title.trim() }
  if form.was is some(was) {
    state.change("the edit to {title}", it => it.amend_session(was, title, date, form.reference))
  } else {
    id = state.change("starting {title}", it => it.add_session(title, date, form.reference))
    router.push(place.of_session(id))
  }
}

fn submit() {
  form = copy (@draft else return)
  save(form) catch problem {
    @draft = Draft { ..form, problem: problem.message }
    return
  }

  @draft = none
}

fn delete(id: SessionId) {
  @draft = none
  state.change_or_tell("deleting a session", it => it.remove_session(id))
  toasts.show("Deleted the session and its runs. Undo brings them back.")
}

pub view SessionDialog() {
  if @draft is some(draft) {
    heading = if draft.was is none { "New session" } else { "Edit session" }
    <dialog.AlertDialog aria-label={heading} on.close={@draft = none}>
      <form on.submit={submit()}>
        <h2>{heading}</h2>
        <label>"Title" <input placeholder="Tunnel session" value={edit draft.title}/></label>
        <label>"Date" <input type="date" value={edit draft.date}/></label>
        <label>
          "Reference car"
          <select value={edit draft.reference}><ConfigOptions/></select>
          <small>"Run it first, last, and every few runs in between."</small>
        </label>
        <ProblemNote problem={draft.problem}/>
        <footer>
          if draft.was is some(was) {
            <button type="button" class="ghost danger apart" on.click={delete(was.id)}>
              "Delete session"
            </button>
          }
          <button type="button" on.click={@draft = none}>"Cancel"</button>
          <button class="primary">
            if draft.was is none { "Start session" } else { "Save" }
          </button>
        </footer>
      </form>
    </dialog.AlertDialog>
  }
}
