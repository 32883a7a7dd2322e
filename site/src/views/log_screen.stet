// The run log, one session at a time.
import icons { Icon }
import locale
import ../place
import ../rules/drift { count_provisional }
import ../rules/runs { Session }
import ../state
import ./drift_chart { DriftChart }
import ./import_dialog { open_import }
import ./paste_dialog { PasteDialog }
import ./run_form { RunForm }
import ./run_table { RunTable }
import ./session_dialog { edit_session, start_session }

pub view LogScreen() {
  sessions = state.season.sessions

  if sessions.is_empty() {
    <div class="empty">
      <h1>"No sessions yet"</h1>
      <p>
        "A session is one unbroken spell in the tunnel, with one reference car that you rerun now and then."
      </p>
      <div class="row">
        <button class="primary" on.click={start_session()}>"New session"</button>
        <button on.click={open_import()}>"Import a sheet"</button>
      </div>
    </div>
    return
  }

  shown = sessions.find_where(session => session.id == place.session)
    else sessions.find_where(session => session.id == place.split_from)
    else sessions.size - 1

  <div class="log">
    <nav class="sessions" aria-label="Sessions">
      <div class="starters">
        <button on.click={start_session()}><Icon name={icons.plus}/>"New session"</button>
        <button on.click={open_import()}>
          <Icon name={icons.file_spreadsheet}/>"Import a sheet"
        </button>
      </div>
      for index, session in reverse sessions {
        <a href={place.of_session(session.id)} aria-current={if index == shown { "page" }}>
          <strong>"{index + 1}. {session.title}"</strong>
          <small>
            "{locale.date(session.date, :month_and_day)} · {session.runs.size.with_noun("run")}"
          </small>
          provisional = count_provisional(session)
          if provisional > 0 { <small class="warning">"{provisional} provisional"</small> }
        </a>
      }
    </nav>
    <SessionLog key={sessions[shown].id} session={sessions[shown]} index={shown}/>
  </div>
}

view SessionLog(session: Session, index: Size) {
  var is_pasting = false

  <div class="stack session">
    <div class="row">
      <hgroup>
        <h1>{session.title}</h1>
        <p>
          "{locale.date(session.date)} · The reference car is "
          <a href={place.of_config(session.reference)}>{state.name_of(session.reference)}</a>
        </p>
      </hgroup>
      <button class="ghost end" on.click={@is_pasting = true}>
        <Icon name={icons.clipboard_paste}/>"Paste runs"
      </button>
      <button class="ghost" on.click={edit_session(session)}>
        <Icon name={icons.pencil}/>"Edit session"
      </button>
    </div>
    if session.runs.any(run => not run.is_struck_out) {
      <DriftChart session={session} index={index}/>
    }
    <RunForm session={session} index={index}/>
    <RunTable session={session} index={index}/>
    if @is_pasting {
      <PasteDialog session={session.id} on.close={@is_pasting = false}/>
    }
  </div>
}
