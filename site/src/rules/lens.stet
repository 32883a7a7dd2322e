// What a season is judged by. Every other rule works on one score for each run.
import ./runs { Amount, Run }
import ./season { DragCost }

pub table Measure | label: Str {
  downforce       | "Downforce"
  drag            | "Drag saved"
  net             | "Net"
}

pub data Lens { measure: Measure = :downforce, drag_cost: DragCost = 3 }

// A higher score is always better, so drag counts against it.
pub fn Lens.score(self, run: Run) -> Amount {
  claim if @measure == :downforce { result == run.downforce }
  claim if @measure == :drag { result == -run.drag }

  // The net score is downforce less the cost of the drag, to the nearest hundredth.
  claim if @measure == :net {
    ((run.downforce.units - result.units) * 100 - run.drag.units * @drag_cost.units).abs() <= 50
  }

  match @measure {
    :downforce => run.downforce
    :drag => -run.drag
    :net => {
      drag: Amount = run.drag
      run.downforce - (drag.mul(@drag_cost, :half_even) else panic("both factors are small"))
    }
  }
}

// Turns a score back into what the tunnel's balance would show.
pub fn Lens.as_reading(self, score: Amount) -> Amount {
  if @measure == :drag { -score } else { score }
}

test "less drag scores higher, and the net score charges for drag" {
  run = Run { id: 1, config: 0, downforce: 400, drag: 100.10 }
  expect Lens { measure: :downforce }.score(run) == 400
  expect Lens { measure: :drag }.score(run) == -100.10
  expect Lens { measure: :net, drag_cost: 2.5 }.score(run) == 149.75
}
