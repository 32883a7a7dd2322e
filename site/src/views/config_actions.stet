// What can be done with the configuration that's picked in the family tree.
import icons { Icon }
import router
import widgets/menus { Menu, MenuItem }
import widgets/toasts
import ../place
import ../rules/config_draft { ConfigDraft, draft_of }
import ../rules/family { ConfigId, Entry }
import ../state
import ./config_dialog { open_config }
import ./run_form

fn adopt(entry: Entry) {
  state.change_or_tell("adopting {entry.name}", it => it.adopt(entry.id))
  toasts.show("{entry.name} is now today's car.")
}

fn log_a_run(id: ConfigId) {
  router.push(place.of_screen(:log))
  run_form.choose(id)
}

fn try_on_todays_car(entry: Entry) {
  name = "{entry.name} on {state.name_of(state.season.current)}"
  open_config(ConfigDraft { ..draft_of(entry), id: none, name, parent: state.season.current })
}

fn delete(entry: Entry) {
  state.change_or_tell("deleting {entry.name}", it => it.remove_config(entry.id))
  toasts.show("Deleted {entry.name}. Undo brings it back.")
}

pub view ConfigActions(entry: Entry) {
  (family, current) = (state.season.family, state.season.current)
  lineage = family.lineage(entry.id)
  dropped = family.lineage(current).count(id => not lineage.has(id))
  is_in_use = state.season.depends_on(entry.id)

  <div class="row">
    if entry.id != current {
      <button class.primary={dropped == 0} on.click={adopt(entry)}>"Adopt"</button>
    }
    <button on.click={open_config(ConfigDraft { parent: entry.id })}>"Build on it"</button>
    <button on.click={log_a_run(entry.id)}>"Log a run"</button>
    <Menu class="ghost icon end" aria-label="More for {entry.name}">
      view label() { <Icon name={icons.ellipsis}/> }
      <MenuItem on.click={open_config(draft_of(entry))}>"Edit…"</MenuItem>
      <MenuItem class="danger" disabled={is_in_use} on.click={delete(entry)}>
        if is_in_use { "Delete (it's in use)" } else { "Delete" }
      </MenuItem>
    </Menu>
  </div>
  if dropped > 0 {
    <small class="muted drops">
      "Adopting this takes {dropped.with_noun("step")} off the adopted branch. "
      if entry.parent is not none and entry.change.fits(family.config(current).parts) {
        <button class="link" on.click={try_on_todays_car(entry)}>
          "Try it on today's car instead"
        </button>
      }
    </small>
  }
}
