import csv
import ./sheet_fixtures { Note }

// Each row's number, parts and readings.
fn rows_of(text: Str) -> List<Text> {
  cells = read_cells(text)
  cells.lines.map(line => {
    "{line.number}: {[Column.parts, :downforce, :drag].map(it => cells.get(line, it)).join("|")}"
  })
}

fn bad_numbers(text: Str) -> List<Int> { read_cells(text).bad_rows.map(bad => bad.number) }

test "columns are found in any order or case, and others are ignored" {
  expect rows_of("\u{feff}DRAG, Speed, parts ,Speed,Downforce\n100,50,Nose,50, 400")
    == ["2: Nose|400|100"]
}

test "the semicolons in Parts are never taken to split the cells" {
  meant: List<Text> = ["2: a; b; c; d; e|400|100"]
  expect rows_of("parts,downforce,drag\r\na; b; c; d; e,400,100\r\n") == meant
  expect rows_of("parts\tdownforce\tdrag\na; b; c; d; e\t400\t100") == meant
  expect rows_of("parts;downforce;drag\r\"a; b; c; d; e\";400;100\r") == meant
  expect bad_numbers("parts;downforce;drag\na; b;400;100") == [2]
}

test "a header that lacks a column, or names one twice, is refused" {
  expect rows_of("parts,downforce\nNose,400") fails BadHeader.lacks([:drag])
  expect rows_of("Nose,400,100") fails BadHeader.lacks([:parts, :downforce, :drag])
  expect rows_of("parts,drag,downforce,Drag") fails BadHeader.repeats(:drag)
}

test "blank rows count, and line breaks inside a cell don't" {
  expect rows_of("\nparts,downforce,drag,note\na,1,2,\"wet\nday\"\n\n,,,\nb,3")
    == ["2: a|1|2", "5: b|3|"]
}

test "the header may have an inch mark or a line break, and come after blank lines" {
  (opening, name) = (each("", "\u{feff}\r\n\n"), each(`Ride 1"`, "\"Ride\nheight\""))
  expect rows_of("{opening}{name},parts,downforce,drag\n5,a,1,2") == ["2: a|1|2"]
}

test "an inch mark is part of its cell, but a quotation that never closes is bad" {
  expect rows_of("parts\tdownforce\tdrag\n1\" gurney\t400\t100") == ["2: 1\" gurney|400|100"]
  expect bad_numbers("parts,downforce,drag\na,1,2\n\n\"b,1,2\nc,1,2") == [4]
  expect bad_numbers("parts,downforce,drag\n\"b\"c,1,2") == [2]
}

test "a row on several lines is bad only if two of them have both readings" {
  expect bad_numbers("parts,downforce,drag,note\n\"a, b\",\"1,5\",2,\"\nc,3,4,\"") == [2]
  expect bad_numbers("parts,downforce,drag,\"x\na,1,2,\nb,3,4,\"\nc,5,6,") == [1]
  expect bad_numbers("parts,downforce,drag,note\na,1,2,\"Wet\nday,3\n4\n,,5,6\"").is_empty()
}

type Place = Int where 0 <= it <= 3

test "whatever its notes hold, a sheet has a row for each run or else a bad row" (
  notes: [Note; 4],
  note_at: Place,
) {
  (separator, ending) = (each(",", "\t", ";"), each("\n", "\r\n", "\r"))
  var text = ""
  for at in 0..=notes.size {
    var cells: List<Text> = if at == 0 {
      ["Parts", "Downforce", "Drag"]
    } else {
      ["Nose", "40{at}.5", "100.5"]
    }

    cells.insert(note_at, if at == 0 { "Note" } else { notes[at - 1].text })
    text.add(cells.join(separator) + "\n")
  }

  sheet = text.replace("\n", ending)
  if bad_numbers(sheet).is_empty() {
    expect rows_of(sheet) == List.filled_by(notes.size, i => "{i + 2}: Nose|40{i + 1}.5|100.5")
  } else {
    expect notes.any(note => not note.is_sound)
  }
}

test "a reading that may be split at its comma is bad" {
  expect bad_numbers("parts,downforce,drag\na,400,5,100\na,400,100\na,400,100,") == [2]
  expect bad_numbers("parts,downforce,drag,speed\na,400,5,100,\na,400,100,50") == [2]
  expect bad_numbers("parts,downforce,drag,note\na,1,200,100\na, 400, 100, 25\na,400,100,Wet")
    == [2]
}

test "a cell reads as it did before it was exported" {
  part = each("=Fin", "-2 flap", "+5mm; -2 flap", "'Fin", "Fin, tall")
  var out = csv.Writer.for_people(',')
  out.write_row(["Parts", "Downforce", "Drag"])
  out.write_row([part, "-4.00", "1.00"])
  expect rows_of(out.take_text()) == ["2: {part}|-4.00|1.00"]
}

test "no text under a header makes the reader panic" (text: Text) {
  _ = rows_of("parts,downforce,drag,note\n{text}") catch _ { return }
}
