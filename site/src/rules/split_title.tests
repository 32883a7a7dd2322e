import time
import ./family { baseline }

fn session_on(day: Int, title: Str) -> Session {
  date = time.Date.of(2027, 1, day) else panic("that's a date")
  Session { id: 1, title, date, reference: baseline }
}

// The `others` are on the same date.
fn after(title: Str, others: [Text] = []) -> Text {
  title_after_split(session_on(4, title), ([Text(title)] + others).map(it => session_on(4, it)))
}

test "the title gains the lowest number from 2 up that's free, in any case" {
  expect after("Day 1") == "Day 1 (2)"
  expect after("Day 1", others: ["DAY 1 (2)", "day 1 (3)", "Day 1 (5)"]) == "Day 1 (4)"
  expect after("Étude", others: ["éTUDE (2)"]) == "Étude (3)"
  expect after("Day 1", others: ["Day 2 (2)", "Day 1 (20)"]) == "Day 1 (2)"
}

test "a title on another date doesn't count" {
  day_1 = session_on(4, "Day 1")
  expect title_after_split(day_1, [day_1, session_on(5, "Day 1 (2)")]) == "Day 1 (2)"
}

test "a number in brackets at the end is replaced" {
  expect after("Day 1 (2)") == "Day 1 (3)"
  expect after("Day 1 (7)") == "Day 1 (2)"
  expect after("Day 1(2)") == "Day 1(3)"
  expect after("Day (1) (2)") == "Day (1) (3)"
  expect after("(2)") == "(3)"
  expect after("Day (99999999999999999999999)") == "Day (2)"
}

test "anything else in brackets is kept" {
  title = each("Day (wet)", "Day ()", "Day (2b)", "Day (-2)", "Day (2) am", "Day 2)", "Day (2")
  expect after(title) == "{title} (2)"
}
