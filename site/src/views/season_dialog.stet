// Starts a season, or changes its settings.
import router
import widgets/dialog
import ../place
import ../rules/config_draft { respell }
import ../rules/parts { Parts }
import ../rules/season { DragCost, Season, Settings }
import ../state { Problem }
import ./form_parts { ProblemNote }
import ./parts_views { PartsField }

pub type Purpose = new_season | settings

var opened: Purpose? = none

pub fn open_season_dialog(purpose: Purpose) { @opened = purpose }

pub view SeasonDialog() {
  if @opened is some(purpose) {
    <SeasonForm key={purpose} is_new={purpose == :new_season}/>
  }
}

view SeasonForm(is_new: Bool) {
  var was = state.season.settings
  var title = if is_new { "" } else { state.season.settings.title }
  var unit = state.unit
  var drag_cost: DragCost? = state.season.settings.drag_cost
  var car_name = "Launch car"
  var parts = List<Text>()
  var problem: Text? = none

  fn save() {
    if @title.is_blank() { fail Problem { message: "Give the season a title." } }
    if @unit.is_blank() {
      fail Problem { message: "Say what unit the readings are in." }
    }

    cost = @drag_cost else fail Problem { message: "Say what a unit of drag costs, from 0 to 10." }
    settings = Settings { title: @title.trim(), unit: @unit.trim(), drag_cost: cost }
    if is_new { start(settings, @car_name.trim(), @parts) } else { change_settings(@was, settings) }
    @opened = none
  }

  heading = if is_new { "New season" } else { "Season settings" }

  <dialog.AlertDialog class="roomy" aria-label={heading} on.close={@opened = none}>
    <form on.submit={save() catch refusal { @problem = refusal.message }}>
      <h2>{heading}</h2>
      if is_new and state.has_own_work {
        <p class="alert warning">
          "This replaces {state.season.settings.title}. To keep that, download it first."
        </p>
      }
      <label>"Title" <input autocomplete="off" value={edit @title}/></label>
      <div class="pair">
        <label>
          "Unit"
          <input autocomplete="off" value={edit @unit}/>
          <small>"Readings have two decimals, so log a coefficient in points (× 100)."</small>
        </label>
        <label>
          "Cost of drag"
          <input inputmode="decimal" autocomplete="off" value={edit @drag_cost}/>
          <small>"Net gain is downforce, less this much for each unit of drag."</small>
        </label>
      </div>
      if is_new {
        <label>"The starting car's name" <input autocomplete="off" value={edit @car_name}/></label>
        <PartsField
          id="first-parts"
          label="Its parts that you may take off later"
          chosen={@parts}
          offered={Parts()}
          on.change={@parts = respell(value, Parts())}
        />
      }
      <ProblemNote problem={@problem}/>
      <footer>
        <button type="button" on.click={@opened = none}>"Cancel"</button>
        <button class="primary">
          if is_new { "Start season" } else { "Save" }
        </button>
      </footer>
    </form>
  </dialog.AlertDialog>
}

fn start(settings: Settings, car_name: Str, parts: [Text]) {
  if car_name.is_empty() { fail Problem { message: "Give the starting car a name." } }
  state.replace_season("starting {settings.title}", Season(settings, car_name, Parts.of(parts)))
  router.push(place.of_screen(:log))
}

// Someone who retitles the example has made it their own, so it stops being marked as one.
fn change_settings(was: Settings, settings: Settings) {
  is_example = was.is_example and settings.title == was.title
  state.change("the change of settings", it => it.amend_settings(was, Settings {
    ..settings,
    is_example,
  }))
}
