// The way from one car to another, and the changes that can be steps along it.
import ./family { ConfigId, Family }
import ./parts { Change, Parts }

// Making `change` to the car `from` gives the car `to`.
pub data Route { change: Change, from: read Parts, to: read Parts }

// The route from a configuration's parent to it.
pub fn route_to(family: Family, id: ConfigId) -> Route {
  config = family.config(id)
  parent = family.config(config.entry.parent else panic("the baseline has no parent"))
  Route { change: config.entry.change, from: parent.parts, to: config.parts }
}

pub fn Route.reversed(self) -> Route { Route { change: @change.reversed(), from: @to, to: @from } }

// A step may use a part that drops out again. That has to be one which neither car has, and it can
// go only by being swapped for another.
pub fn Route.allows(self, step: Change) -> Bool {
  not @from.has_any(step.fitted)
    and not @to.has_any(step.removed)
    and (not step.fitted.is_empty() or @from.has_all(step.removed))
}
