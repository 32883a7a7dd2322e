// What can be done to a run that has been logged.
import icons { Icon }
import router
import widgets/menus { Menu, MenuItem }
import widgets/toasts
import ../place
import ../rules/runs { Run, RunId, SessionId }
import ../state

fn toggle_struck_out(run: Run, label: Str) {
  amended = Run { ..run, is_struck_out: not run.is_struck_out }
  verb = if run.is_struck_out { "restoring" } else { "striking out" }
  state.change_or_tell("{verb} run {label}", it => it.amend_run(run, amended))
}

fn move(id: RunId, label: Str, is_earlier: Bool) {
  state.change_or_tell("moving run {label}", it => it.move_run(id, is_earlier))
}

fn split(session: SessionId, at: RunId, label: Str) {
  id = state.change("the split at run {label}", it => it.split_session(at)) catch problem {
    toasts.show(problem.message, kind: :error)
    return
  }

  later = state.season.sessions.first_where(it => it.id == id) else panic("it has just been made")
  toasts.show("Moved {later.runs.size.with_noun("run")} to {later.title}.")
  router.push(place.of_split(id, session))
}

fn delete(id: RunId, label: Str) {
  toasts.show("Deleted run {label}. Undo brings it back.")
  state.change_or_tell("deleting run {label}", it => it.remove_run(id))
}

pub view RunMenu(session: SessionId, run: Run, name: Str, is_first: Bool, is_last: Bool, on.amend) {
  <Menu class="ghost icon small" aria-label="Change run {name}">
    view label() { <Icon name={icons.ellipsis}/> }
    <MenuItem on.click={on.amend()}>"Edit…"</MenuItem>
    <MenuItem on.click={toggle_struck_out(run, name)}>
      if run.is_struck_out { "Restore" } else { "Strike out" }
    </MenuItem>
    <MenuItem disabled={is_first} on.click={move(run.id, name, true)}>"Move earlier"</MenuItem>
    <MenuItem disabled={is_last} on.click={move(run.id, name, false)}>"Move later"</MenuItem>
    <MenuItem disabled={is_first} on.click={split(session, run.id, name)}>
      "Split session here"
    </MenuItem>
    <MenuItem class="danger" on.click={delete(run.id, name)}>"Delete"</MenuItem>
  </Menu>
}
