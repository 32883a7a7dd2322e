// Where the person is. It's all in the address's query, so that Back works on any static host.
import router
import ./rules/family { ConfigId }

pub table Screen | label: Str {
  ledger         | "Ledger"
}

pub live screen = Screen.from_name(router.query("view") else "") else :ledger

pub fn of_screen(screen: Screen) -> Href { "?view={screen.name}" }

pub fn of_config(id: ConfigId) -> Href { "?view=tree&config={id}" }
