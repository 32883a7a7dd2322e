// Names the session that's split off another.
import unicode { name_key }
import ./runs { Session }

// The session's title with the lowest number, from 2 up, that none of `sessions` has on its date.
pub fn title_after_split(session: Session, sessions: [Session]) -> Text {
  claim every other in sessions {
    other.date != session.date or name_key(other.title) != name_key(result)
  }

  stem = before_number(session.title) else "{session.title} "
  taken = Set.of(sessions.filter(it => it.date == session.date).map(it => name_key(it.title)))
  var number = 2
  while taken.has(name_key("{stem}({number})")) { number += 1 }
  "{stem}({number})"
}

// The rest of a title that ends in a number in brackets.
fn before_number(title: Str) -> Text? {
  (stem, some(number)) = (try title.strip_suffix(")")).cut_last('(') else return none
  if not number.is_empty() and number.bytes.all(byte => byte.is_digit()) { stem } else { none }
}
