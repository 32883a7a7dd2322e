// The season, which is saved in the browser, and what's concluded from it.
import storage
import extra/undo
import widgets/toasts
import ./example { example_season }
import ./rules/analysis { analyze }
import ./rules/family { ConfigId }
import ./rules/lens { Lens, Measure }
import ./rules/season as seasons { Season }

const season_key = "season"

// Undo would erase another tab's work, so the history goes when that tab saves.
live store = storage.slot(season_key, example_season(), on.outside_change: @history.clear())

// A season as it once was, and the change that had made it so.
data Version { season: Season, made_by: Text }

var history = undo.History<Version>.new(max_steps: 50)
var last_change = ""

pub var measure = Measure.downforce

pub live season = @store.value
pub live unit = @season.settings.unit
pub live lens = Lens { measure: @measure, drag_cost: @season.settings.drag_cost }
pub live analysis = analyze(@season, @lens)
pub live has_own_work = @season != example_season()
pub live is_unreadable = @store.is_unreadable
pub live can_undo = @history.can_undo()
pub live can_redo = @history.can_redo()

// Each saved season that couldn't be read and that the browser still holds, with the latest last.
pub var unreadable_texts = List<Text>()

live other_tabs = storage.watch(season_key, on.outside_change: find_unreadable())

task follow_unreadable {
  restart on @is_unreadable, @season

  find_unreadable()
}

// Before the slot saves over such a text, it copies it to "season.unread", then "season.unread.2",
// and so on.
fn find_unreadable() {
  var texts = Storage.keys(:local)
    .filter(key => key.starts_with("{season_key}.unread"))
    .sorted_by(key => key.size)
    .filter_map(key => Storage.get(:local, key))
  if @is_unreadable and Storage.get(:local, season_key) is some(latest) {
    texts.retain(text => text != latest)
    texts.push(latest)
  }

  @unreadable_texts = texts
}

pub fn judge_by(chosen: Measure) { @measure = chosen }

pub fn name_of(config: ConfigId) -> Text { @season.family.name(config) }

pub data Problem { message: Text }

// Saves a change as one step that can be undone. `what` finishes the sentence "Undid …".
pub fn change<R: Owned>(
  what: Str,
  make_change: pure fn(edit Season) -> R fails seasons.Refusal | family.Refusal,
) -> R {
  before = Version { season: @season, made_by: @last_change }
  answer = @store.change(make_change) catch refusal {
    fail Problem {
      message: match refusal {
        seasons.Refusal(:missing) | family.Refusal(:no_parent | :id_taken) =>
          "That has been deleted since this was opened."
        seasons.Refusal(:stale) => "Another tab has changed this. Cancel, and open it again."
        seasons.Refusal(:blank_name) => "Give it a name."
        seasons.Refusal(:name_taken) => "Another configuration already has that name."
        seasons.Refusal(:in_use) => "Runs or other configurations still depend on it."
        seasons.Refusal(:first_run) => "A session can't be split at its first run."
        family.Refusal(:no_change) => "Take off or fit at least one part."
        family.Refusal(:misfit(name)) =>
          "“{name}” would then take off a part that isn't there, or fit one that already is."
      },
    }
  }

  if @season != before.season {
    @history.record(before)
    @last_change = what
  }

  answer
}

// The same for a button that has no form to show a problem in.
pub fn change_or_tell(
  what: Str,
  make_change: pure fn(edit Season) fails seasons.Refusal | family.Refusal,
) {
  change(what, make_change) catch problem { toasts.show(problem.message, kind: :error) }
}

pub fn undo_change() {
  var version = Version { season: @season, made_by: @last_change }
  if not @history.undo(edit version) { return }
  toasts.show("Undid {@last_change}.")
  restore(version)
}

pub fn redo_change() {
  var version = Version { season: @season, made_by: @last_change }
  if not @history.redo(edit version) { return }
  toasts.show("Redid {version.made_by}.")
  restore(version)
}

fn restore(version: Version) {
  @store.set(version.season)
  @last_change = version.made_by
}

pub fn replace_season(what: Str, replacement: Season) {
  change_or_tell(what, it => it = copy replacement)
}
