// Adds a configuration to the family tree, or corrects one.
import router
import widgets/dialog
import ../place
import ../rules/config_draft { ConfigDraft, known_parts, respell }
import ../rules/family { Area, ConfigId, Entry }
import ../state { Problem }
import ./form_parts { ConfigOptions, ProblemNote }
import ./parts_views { PartsField, PartsList }
import ./run_form

var opened: ConfigDraft? = none

pub fn open_config(draft: ConfigDraft) { @opened = draft }

pub view ConfigDialog() {
  if @opened is some(first) { <ConfigForm key={first.id} first={first}/> }
}

fn save(draft: ConfigDraft, was: Entry?) {
  if draft.misfit(state.season.family) is some(message) { fail Problem { message } }
  (name, change) = (draft.final_name(), draft.change())
  if draft.parent is not none and change.size() == 0 {
    fail Problem { message: "Take off or fit at least one part." }
  }

  if was is some(original) {
    entry = Entry { id: original.id, name, parent: draft.parent, change, area: draft.area }
    state.change("the edit to {name}", it => it.amend_config(original, entry))
  } else if draft.parent is some(parent) {
    id = state.change("adding {name}", it => it.add_config(name, parent, change, draft.area))
    if place.screen == :log { run_form.choose(id) } else { router.push(place.of_config(id)) }
  }

  @opened = none
}

view ConfigForm(first: ConfigDraft) {
  var draft = first
  var was: Entry? = first.id.map(id => copy state.season.family.entry(id))
  var problem: Text? = none

  live family = state.season.family
  live before = @draft.parent_parts(@family)
  live known = known_parts(@family)
  heading = if first.id is none { "New configuration" } else { "Edit configuration" }

  <dialog.AlertDialog class="roomy" aria-label={heading} on.close={@opened = none}>
    <form on.submit={save(@draft, @was) catch refusal { @problem = refusal.message }}>
      <h2>{heading}</h2>
      if @draft.parent is not none {
        <Ancestry draft={edit @draft}/>
        <PartsField
          id="take-off"
          label="Take off"
          chosen={@draft.removed}
          offered={@before}
          on.change={@draft.removed = respell(value, @known)}
        />
      }
      <PartsField
        id="fit"
        label="Fit"
        chosen={@draft.fitted}
        offered={@known.difference(@before)}
        on.change={@draft.fitted = respell(value, @known)}
      />
      <div class="pair">
        <label>
          "Name"
          <input autocomplete="off" placeholder={@draft.final_name()} value={edit @draft.name}/>
        </label>
        if @draft.parent is not none {
          <label>
            "Area of the car"
            <select value={edit @draft.area}>
              for area in Area.all { <option value={area.name}>{area.label}</option> }
            </select>
          </label>
        }
      </div>
      if @draft.parent is not none { <Preview draft={@draft}/> }
      <ProblemNote problem={@problem}/>
      <footer>
        <button type="button" on.click={@opened = none}>"Cancel"</button>
        <button class="primary">
          if first.id is none { "Add configuration" } else { "Save" }
        </button>
      </footer>
    </form>
  </dialog.AlertDialog>
}

view Ancestry(edit draft: ConfigDraft) {
  // This is always none, so that the list goes back to its prompt after each choice.
  no_choice: ConfigId? = none

  fn borrow(choice: ConfigId?) {
    if choice is some(id) and state.season.family.has(id) {
      @draft.borrow(state.season.family.entry(id))
    }
  }

  <div class="pair">
    <label>
      "Built on"
      <select value={edit @draft.parent}><ConfigOptions older_than={@draft.id}/></select>
    </label>
    <label>
      "Borrow a change"
      <select value={no_choice} on.change={borrow(value)}>
        <option value="">"To combine parts…"</option>
        <ConfigOptions except={family.baseline}/>
      </select>
    </label>
  </div>
}

view Preview(draft: ConfigDraft) {
  family = state.season.family

  <div class="stack preview">
    if draft.misfit(family) is some(message) {
      <p class="warning">{message}</p>
    } else {
      <small class="muted">"Its parts list will be"</small>
      <PartsList
        parts={draft.change().applied_to(draft.parent_parts(family))}
        change={draft.change()}
      />
      if draft.twin(family) is some(twin) {
        <p class="warning">
          "{family.name(twin)} has the same parts, so the two are twins. "
          "Each keeps its own gain, but a difference between them counts as scatter for both. "
          "It leaves the season's scatter alone, and only a session's reference configuration brackets a run."
        </p>
      }
    }
  </div>
}
