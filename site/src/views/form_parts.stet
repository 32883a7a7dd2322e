// Pieces that several forms share.
import ../rules/family { ConfigId }
import ../rules/runs { Reading }
import ../state { Problem }

// An option for each configuration, with the newest first.
pub view ConfigOptions(except: ConfigId? = none, older_than: ConfigId? = none) {
  for entry in reverse state.season.family.entries()
      if entry.id != except and entry.id < (older_than else Int.max_value()) {
    <option value={entry.id}>{entry.name}</option>
  }
}

// A reading may be negative, which a phone's decimal keypad can't type, so this leaves that off.
pub view ReadingFields(edit downforce: Reading?, edit drag: Reading?, id: HtmlName? = none) {
  <label>
    "Downforce ({state.unit})" <input id={id} autocomplete="off" value={edit @downforce}/>
  </label>
  <label>"Drag ({state.unit})" <input autocomplete="off" value={edit @drag}/></label>
}

pub fn both_readings(downforce: Reading?, drag: Reading?) -> (Reading, Reading) {
  if downforce is some(down) and drag is some(back) { return (down, back) }
  fail Problem { message: "Enter both the downforce and the drag." }
}

pub view ProblemNote(problem: Text?) {
  if problem is some(message) { <p class="alert danger" role="alert">{message}</p> }
}
