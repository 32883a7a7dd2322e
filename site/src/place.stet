// Where the person is. It's all in the address's query, so that Back works on any static host.
import router
import ./rules/family { ConfigId }
import ./rules/runs { SessionId }

pub table Screen | label: Str {
  ledger         | "Ledger"
  log            | "Run log"
  tree           | "Family tree"
  combinations   | "Combinations"
  retests        | "Retests"
}

pub live screen = Screen.from_name(router.query("view") else "") else :ledger

// An old link may name something that has been deleted, so look these up before using them.
pub live session = router.query("session")?.to_int()
pub live split_from = router.query("from")?.to_int()
pub live config = router.query("config")?.to_int()

pub fn of_screen(screen: Screen) -> Href { "?view={screen.name}" }

pub fn of_config(id: ConfigId) -> Href { "?view=tree&config={id}" }

pub fn of_session(id: SessionId) -> Href { "?view=log&session={id}" }

// If the split is undone, this shows the session that has its runs back.
pub fn of_split(id: SessionId, from: SessionId) -> Href { "?view=log&session={id}&from={from}" }
