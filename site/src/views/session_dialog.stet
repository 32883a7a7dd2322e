// Starts a session, or corrects one.
import locale
import router
import time
import widgets/dialog
import widgets/toasts
import ../place
import ../rules/family { ConfigId }
import ../rules/runs { Session, SessionId }
import ../state
import ./form_parts { ConfigOptions, ProblemNote }

// A new session has no id yet.
data Draft {
  id: SessionId?,
  title: Text,
  date: time.Date?,
  reference: ConfigId,
  problem: Text? = none,
}

var draft: Draft? = none

pub fn start_session() {
  @draft = Draft {
    id: none,
    title: "",
    date: locale.local_date(Clock.now()),
    reference: state.season.current,
  }
}

pub fn edit_session(session: Session) {
  @draft = Draft {
    id: session.id,
    title: session.title,
    date: session.date,
    reference: session.reference,
  }
}

fn save(form: Draft) {
  date = form.date else fail state.Problem { message: "Enter the session's date." }
  title = if form.title.is_blank() { "Tunnel session" } else { form.title.trim() }
  if form.id is some(id) {
    state.change("the edit to {title}", it => it.amend_session(id, title, date, form.reference))
  } else {
    id = state.change("starting {title}", it => it.add_session(title, date, form.reference))
    router.push(place.of_session(id))
  }
}

fn submit() {
  form = copy (@draft else return)
  save(form) catch problem {
    @draft = Draft { ..form, problem: problem.message }
    return
  }

  @draft = none
}

fn delete(id: SessionId) {
  @draft = none
  state.change_or_tell("deleting a session", it => it.remove_session(id))
  toasts.show("Deleted the session and its runs. Undo brings them back.")
}

pub view SessionDialog() {
  if @draft is some(draft) {
    heading = if draft.id is none { "New session" } else { "Edit session" }
    <dialog.AlertDialog aria-label={heading} on.close={@draft = none}>
      <form on.submit={submit()}>
        <h2>{heading}</h2>
        <label>"Title" <input placeholder="Tunnel session" value={edit draft.title}/></label>
        <label>"Date" <input type="date" value={edit draft.date}/></label>
        <label>
          "Reference car"
          <select value={edit draft.reference}><ConfigOptions/></select>
          <small>"Run it first, last, and every few runs in between."</small>
        </label>
        <ProblemNote problem={draft.problem}/>
        <footer>
          if draft.id is some(id) {
            <button type="button" class="ghost danger apart" on.click={delete(id)}>
              "Delete session"
            </button>
          }
          <button type="button" on.click={@draft = none}>"Cancel"</button>
          <button class="primary">
            if draft.id is none { "Start session" } else { "Save" }
          </button>
        </footer>
      </form>
    </dialog.AlertDialog>
  }
}
