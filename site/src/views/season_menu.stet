// What can be done with the season as a whole.
import icons { Icon }
import widgets/dialog
import widgets/menus { Menu, MenuItem }
import ../example { example_season }
import ../rules/season { Season }
import ../state
import ./files_dialog { FilesDialog, download_unreadable }
import ./season_dialog { open_season_dialog }

action switch_to(other: Season) {
  skip if running

  if state.has_own_work {
    detail = "It takes the place of {state.season.settings.title}. To keep that, download it first."
    if not await dialog.confirm(
      "Open {other.settings.title}?",
      detail: detail,
      accept: "Replace",
      is_destructive: true,
    ) {
      return
    }
  }

  state.replace_season("opening {other.settings.title}", other)
}

pub view SeasonMenu() {
  var shows_files = false

  <Menu class="ghost">
    view label() { "Season" <Icon name={icons.chevron_down}/> }
    <MenuItem on.click={open_season_dialog(:settings)}>"Settings…"</MenuItem>
    <MenuItem on.click={@shows_files = true}>"Download or open…"</MenuItem>
    for i, text in state.unreadable_texts key i {
      <MenuItem on.click={download_unreadable(text)}>
        if state.unreadable_texts.size == 1 {
          "Download the unreadable season"
        } else {
          "Download unreadable season {i + 1}"
        }
      </MenuItem>
    }
    <MenuItem on.click={open_season_dialog(:new_season)}>"New season…"</MenuItem>
    <MenuItem on.click={switch_to(example_season())}>"Open the example"</MenuItem>
  </Menu>
  if @shows_files {
    <FilesDialog on.open={switch_to(value)} on.close={@shows_files = false}/>
  }
}
