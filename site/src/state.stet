// The season, which is saved in the browser, and what's concluded from it.
import storage
import ./example { example_season }
import ./rules/analysis { analyze }
import ./rules/family { ConfigId }
import ./rules/lens { Lens, Measure }

live store = storage.slot("season", example_season())

pub var measure = Measure.downforce

pub live season = @store.value
pub live unit = @season.settings.unit
pub live lens = Lens { measure: @measure, drag_cost: @season.settings.drag_cost }
pub live analysis = analyze(@season, @lens)

pub fn judge_by(chosen: Measure) { @measure = chosen }

pub fn name_of(config: ConfigId) -> Text { @season.family.name(config) }
