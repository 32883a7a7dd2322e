import ./fixtures { new_season }

fn readings(text: Str) -> List<Text> {
  read_runs(text, new_season()).map(run => "{run.downforce} {run.drag} {run.note}")
}

test "rows are read whether tabs, commas or semicolons part them" {
  expect readings("Car\tDownforce\tDrag\nlaunch\t400.5\t100\n") == ["400.50 100.00 "]
  expect readings("Launch, -4, 100, Wet\nLaunch, 5, 100,") == ["-4.00 100.00 Wet", "5.00 100.00 "]
  expect readings("Launch;400,5;100,25\nLaunch;401;100") == ["400.50 100.25 ", "401.00 100.00 "]
  expect readings("").is_empty()
}

test "a row that could be misread is refused" {
  expect readings("Launch\t1,200\t100") fails BadRow { number: 1, .. }
  expect readings("Launch\t400.125\t100") fails BadRow { number: 1, .. }
  expect readings("Lunch\t400\t100") fails BadRow { number: 1, .. }
  expect readings("Launch,400,100\nLaunch,400") fails BadRow { number: 2, .. }
  expect readings("Launch,400,5,100,2") fails BadRow { number: 1, .. }
}

test "a reading that's split at its comma isn't taken for two" {
  expect readings("Launch, 1,200.5, 400") fails BadRow { number: 1, .. }
  expect readings("Launch,400,100,25") fails BadRow { number: 1, .. }
  expect readings("Launch, 400, 100, 25") == ["400.00 100.00 25"]
  expect readings("Launch,400.5,100.2,25") == ["400.50 100.20 25"]
  expect readings("Launch\t400\t100\t25") == ["400.00 100.00 25"]
}

test "a point that may mark thousands isn't taken for a decimal point" {
  expect readings("Launch;1.200;400") fails BadRow { number: 1, .. }
}

test "a first run with mistakes in it isn't taken for a header" {
  expect readings("Lunch\t\t100\nLaunch\t400\t100") fails BadRow { number: 1, .. }
}

test "no text makes the reader panic" (text: Text) {
  _ = readings(text) catch _ { return }
}
