// A run-by-run log for a wind tunnel, which shows whether a season of small gains adds up.
import icons { Icon }
import site
import widgets/dialog
import widgets/shortcuts
import widgets/toasts
import widgets/tooltips
import ./views/session_dialog { SessionDialog }
import ./views/undo_buttons { UndoButtons }
import ./place
import ./views/log_screen { LogScreen }
import ./state
import ./views/method_dialog { MethodButton }
import ./views/season_bar { SeasonBar }
import ./views/season_dialog { SeasonDialog }
import ./views/season_menu { SeasonMenu }
import ./views/retests_screen { RetestsScreen }
import ./views/combinations_screen { CombinationsScreen }
import ./views/tree_screen { TreeScreen }
import ./views/config_dialog { ConfigDialog }
import ./views/import_dialog { ImportDialog }
import ./views/ledger_screen { LedgerScreen }

const config = site.Config { base: "./" }

type Shortcut = undo | redo

const commands: List<shortcuts.Command<Shortcut>> = [
  shortcuts.Command { id: :undo, label: "Undo", keys: "mod+z" },
  shortcuts.Command { id: :redo, label: "Redo", keys: "mod+shift+z" },
]

view Page() {
  var listener = shortcuts.Listener()

  fn press(key: KeyEvent) {
    shortcut = @listener.press(key, commands) else return
    match shortcut {
      :undo => state.undo_change()
      :redo => state.redo_change()
    }
  }

  <title>"{place.screen.label} · Wind Tunnel Gain Ledger"</title>
  <div class="shell" on.keydown={press(event)}>
    <header>
      <a class="brand" href={place.of_screen(:ledger)}>
        <Icon name={icons.wind}/><span>"Gain Ledger"</span>
      </a>
      <nav aria-label="Screens">
        for screen in place.Screen.all {
          <a href={place.of_screen(screen)} aria-current={if screen == place.screen { "page" }}>
            <ScreenIcon screen={screen}/>
            {screen.label}
          </a>
        }
      </nav>
      <div class="row"><UndoButtons/><MethodButton/><SeasonMenu/></div>
    </header>
    <main class="flow">
      <SeasonBar/>
      match place.screen {
        :ledger => <LedgerScreen/>
        :log => <LogScreen/>
        :tree => <TreeScreen/>
        :combinations => <CombinationsScreen/>
        :retests => <RetestsScreen/>
      }
    </main>
    <ConfigDialog/>
    <ImportDialog/>
    <SeasonDialog/>
    <SessionDialog/>
    <dialog.ConfirmDialog/>
    <toasts.ToastList/>
    <tooltips.Tooltips/>
  </div>
}

view ScreenIcon(screen: place.Screen) {
  match screen {
    :ledger => <Icon name={icons.scale}/>
    :log => <Icon name={icons.clipboard_list}/>
    :tree => <Icon name={icons.git_branch}/>
    :combinations => <Icon name={icons.blend}/>
    :retests => <Icon name={icons.repeat}/>
  }
}
