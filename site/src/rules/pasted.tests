import ./fixtures { new_season }

fn readings(text: Str) -> List<Text> {
  read_runs(text, new_season()).map(run => "{run.downforce} {run.drag} {run.note}")
}

test "rows are read whether tabs, commas or semicolons part them" {
  expect readings("Car\tDownforce\tDrag\nlaunch\t400.5\t100\n") == ["400.50 100.00 "]
  expect readings("Launch, -4, 100, Wet\nLaunch, 5, 100,") == ["-4.00 100.00 Wet", "5.00 100.00 "]
  expect readings("Launch;400,5;100,25\nLaunch;401;100") == ["400.50 100.25 ", "401.00 100.00 "]
  expect readings("").is_empty()
}

test "a row that could be misread is refused" {
  expect readings("Launch\t1,200\t100") fails BadRow { number: 1, .. }
  expect readings("Launch\t400.125\t100") fails BadRow { number: 1, .. }
  expect readings("Lunch\t400\t100") fails BadRow { number: 1, .. }
  expect readings("Launch,400,100\nLaunch,400") fails BadRow { number: 2, .. }
  expect readings("Launch,400,5,100,2") fails BadRow { number: 1, .. }
}

test "no text makes the reader panic" (text: Text) {
  _ = readings(text) catch _ { return }
}
