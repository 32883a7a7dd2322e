import ./fixtures { new_season }
import ./sheet_fixtures { Note }

fn readings(text: Str) -> List<Text> {
  read_runs(text, new_season()).map(run => "{run.downforce} {run.drag} {run.note}")
}

test "rows are read whether tabs, commas or semicolons part them" {
  expect readings("Car\tDownforce\tDrag\nlaunch\t400.5\t100\n") == ["400.50 100.00 "]
  expect readings("Launch, -4, 100, Wet\nLaunch, 5, 100,") == ["-4.00 100.00 Wet", "5.00 100.00 "]
  expect readings("Launch;400,5;100,25\nLaunch;401;100") == ["400.50 100.25 ", "401.00 100.00 "]
  expect readings("").is_empty()
}

test "a row that could be misread is refused" {
  expect readings("Launch\t1,200\t100") fails BadRow { number: 1, .. }
  expect readings("Launch\t400.125\t100") fails BadRow { number: 1, .. }
  expect readings("Lunch\t400\t100") fails BadRow { number: 1, .. }
  expect readings("Launch,400,100\nLaunch,400") fails BadRow { number: 2, .. }
  expect readings("Launch,400,5,100,2") fails BadRow { number: 1, .. }
}

test "a reading that's split at its comma isn't taken for two" {
  expect readings("Launch, 1,200.5, 400") fails BadRow { number: 1, .. }
  expect readings("Launch,400,100,25") fails BadRow { number: 1, .. }
  expect readings("Launch, 400, 100, 25") == ["400.00 100.00 25"]
  expect readings("Launch,400.5,100.2,25") == ["400.50 100.20 25"]
  expect readings("Launch\t400\t100\t25") == ["400.00 100.00 25"]
}

test "a point that may mark thousands isn't taken for a decimal point" {
  expect readings("Launch;1.200;400") fails BadRow { number: 1, .. }
}

test "a first run with mistakes in it isn't taken for a header" {
  expect readings("Lunch\t\t100\nLaunch\t400\t100") fails BadRow { number: 1, .. }
}

// How a spreadsheet might write a reading.
table Style           | decimal_mark: Str | thousands_mark: Str {
  plain               | "."               | ""
  grouped             | "."               | ","
  continental         | ","               | ""
  continental_grouped | ","               | "."
}

table Parting   | separator: Str {
  tabs          | "\t"
  commas        | ","
  spaced_commas | ", "
  semicolons    | ";"
}

data Written { whole: i16, hundredths: Hundredths? }
type Hundredths = Int where 0 <= it <= 99

fn Written.text(self, style: Style) -> Text {
  whole = Int(@whole).with_commas().replace(",", style.thousands_mark)
  if @hundredths is some(decimals) {
    "{whole}{style.decimal_mark}{decimals.zero_pad(2)}"
  } else {
    whole
  }
}

fn Written.value(self) -> Text { "{@whole}.{(@hundredths else 0).zero_pad(2)}" }

test "however a sheet writes its readings, they're read as they were meant or refused" (
  runs: List<(Written, Written, Bool)>,
  style: Style,
  parting: Parting,
  has_header: Bool,
) {
  var text = if has_header { ["Car", "Downforce", "Drag\n"].join(parting.separator) } else { "" }
  var meant = List<Text>()
  for (downforce, drag, has_note) in runs {
    text.add(["Launch", downforce.text(style), drag.text(style)].join(parting.separator))
    text.add(if has_note { "{parting.separator}Wet\n" } else { "\n" })
    meant.push("{downforce.value()} {drag.value()} {if has_note { "Wet" } else { "" }}")
  }

  found = readings(text) catch _ {
    expect style != :plain
    return
  }

  expect found == meant
}

test "whatever its notes hold, a paste has a run for each row or else is refused" (
  notes: [Note; 4],
) {
  (separator, ending) = (each(",", "\t", ";"), each("\n", "\r\n"))
  rows =
    List.filled_by(notes.size, i => ["Launch", "40{i}.5", "100.5", notes[i].text].join(separator))
  runs = read_runs(rows.join("\n").replace("\n", ending), new_season()) catch _ {
    expect notes.any(note => not note.is_sound)
    return
  }

  expect runs.map(run => "{run.downforce}") == List.filled_by(notes.size, i => "40{i}.50")
}

test "a first row that has a reading is logged or refused, and never dropped" {
  cells = [each("Launch", "Lunch", ""), each("400", "n/a", ""), each("100", "n/a", "")]
  found = readings("{cells.join("\t")}\nLaunch\t400\t100") catch _ { return }
  expect found.size == 2 or (cells[1] != "400" and cells[2] != "100")
}

test "no text makes the reader panic" (text: Text) {
  _ = readings(text) catch _ { return }
}
