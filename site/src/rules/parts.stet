// A car's parts, and the changes that are made to them.
import json { Json }

pub type Parts = Set<Text>

// What was done to one car to get another. Swapping a part removes one and fits another.
pub data Change { removed: Parts = Set(), fitted: Parts = Set() }
pub Change is Json

pub fn Change.size(self) -> Int { @removed.size + @fitted.size }

pub fn Change.parts(self) -> Parts { @removed.union(@fitted) }

pub fn Change.reversed(self) -> Change { Change { removed: @fitted, fitted: @removed } }

// Both changes together. A part that one of them fits and the other takes off drops out.
pub fn Change.plus(take self, other: Change) -> Change {
  (removed, fitted) = (@removed.union(other.removed), @fitted.union(other.fitted))
  Change { removed: removed.difference(fitted), fitted: fitted.difference(removed) }
}

// Whether some part is in both, whichever way each moves it.
pub fn Change.touches(self, other: Change) -> Bool {
  @removed.has_any(other.removed) or @fitted.has_any(other.fitted) or @opposes(other)
}

// Whether one of the two fits a part that the other takes off.
pub fn Change.opposes(self, other: Change) -> Bool {
  @removed.has_any(other.fitted) or @fitted.has_any(other.removed)
}

// A change fits a car if all that it removes is on the car, and nothing that it fits is there yet.
pub fn Change.fits(self, parts: Parts) -> Bool {
  claim result == every part: Text {
    (if @removed.has(part) { parts.has(part) }) and (if @fitted.has(part) { not parts.has(part) })
  }

  parts.has_all(@removed) and not parts.has_any(@fitted)
}

// Whether `after` is exactly `before` with the change applied, said one part at a time.
pub spec fn is_applied(before: Parts, change: Change, after: Parts) -> Bool {
  every part: Text {
    after.has(part)
      == (change.fitted.has(part) or (before.has(part) and not change.removed.has(part)))
  }
}

pub fn Change.applied_to(self, parts: Parts) -> Parts {
  claim is_applied(parts, self, result)

  parts.difference(@removed).union(@fitted)
}

pub fn change_between(before: Parts, after: Parts) -> Change {
  claim result.fits(before) and is_applied(before, result, after)

  Change { removed: before.difference(after), fitted: after.difference(before) }
}

// Whether this change is some or all of a larger one.
pub fn Change.is_within(self, larger: Change) -> Bool {
  larger.removed.has_all(@removed) and larger.fitted.has_all(@fitted)
}

pub fn Change.same_as(self, other: Change) -> Bool { @is_within(other) and other.is_within(self) }

// Whether this is exactly the other change, made backwards.
pub fn Change.undoes(self, other: Change) -> Bool {
  @removed.same_as(other.fitted) and @fitted.same_as(other.removed)
}

// Whether a car with these parts has this change made to it already.
pub fn Change.is_made_on(self, parts: Parts) -> Bool {
  parts.has_all(@fitted) and not parts.has_any(@removed)
}
