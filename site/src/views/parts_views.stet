// Showing and picking parts.
import text_search
import widgets/combobox
import ../rules/parts { Change, Parts }

// A car's whole parts list, with what its change fitted and took off picked out.
pub view PartsList(parts: Parts, change: Change) {
  <ul class="parts" aria-label="Parts list">
    for part in change.fitted.keys() { <li class="fitted">"+ {part}"</li> }
    for part in change.removed.keys() { <li class="removed"><del>"− {part}"</del></li> }
    for part in parts.difference(change.fitted).keys().sorted() { <li>{part}</li> }
    if parts.is_empty() and change.size() == 0 { <li class="removed">"No parts are listed"</li> }
  </ul>
}

fn as_options(parts: [Text]) -> List<combobox.Option> {
  parts.map(part => combobox.Option { value: part, label: part })
}

pub view PartsField(
  id: HtmlName,
  label: Str,
  chosen: [Text],
  offered: Parts,
  on.change: List<Text>,
) {
  var search = ""
  live matches = offered.keys().filter(part => text_search.contains(part, @search)).sorted()

  <div class="field">
    <label for={id}>{label}</label>
    <combobox.MultiSelect
      id={id}
      chosen={as_options(chosen)}
      options={as_options(@matches)}
      allows_custom={true}
      placeholder="Pick a part, or type one"
      on.search={@search = value}
      on.change={on.change(value.map(option => Text(option.value)))}
    />
  </div>
}
