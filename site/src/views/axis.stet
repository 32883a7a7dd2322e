// The vertical axis of a chart.
import ../rules/runs { Amount }

// The room above and below the outermost lines, in pixels, which labels need.
const margin = 24

pub data Axis { low: Amount, high: Amount, step: Amount, height: Int }

// Covers the amounts in at most six round steps. If they're all the same, it takes one step of 1.
pub fn axis_for(amounts: [Amount], height: Int) -> Axis {
  (least, most) = ((amounts.min() else 0).units, (amounts.max() else 0).units)
  step = if most == least { 100 } else { round_step((most - least).ceil_div(5)) }
  low = least.floor_div(step) * step
  high = max(most.ceil_div(step) * step, low + step)
  Axis { low: Amount.units(low), high: Amount.units(high), step: Amount.units(step), height }
}

// The first of 1, 2, 5, 10, 20, 50 and so on that's at least `least`.
fn round_step(least: Int) -> Int {
  power = 10.pow(least.ilog10())
  [1, 2, 5].map(digit => digit * power).first_where(step => step >= least) else (10 * power)
}

// How far down the chart an amount is, to the nearest pixel.
pub fn Axis.y(self, amount: Amount) -> F64 {
  share = F64((@high - amount).units) / F64((@high - @low).units)
  (F64(margin) + share * F64(@height - 2 * margin)).round()
}

fn Axis.ticks(self) -> List<Amount> {
  List.filled_by((@high - @low).units / @step.units + 1, i => @low + @step * i)
}

pub view GridLines(axis: Axis) {
  for i, amount in axis.ticks() key i {
    <line x1="0" x2="100%" y1={axis.y(amount)} y2={axis.y(amount)}/>
  }
}

// A box in which a wide chart scrolls sideways, while its axis stays put.
pub view Plot(axis: Axis, id: HtmlName, children: view(), ...div) {
  <div class="plot" id={id} ...>
    <svg class="ticks" height={axis.height} aria-hidden="true">
      for i, amount in axis.ticks() key i {
        <text class="tick" x="88%" y={axis.y(amount) + 4.0}>"{amount}"</text>
      }
    </svg>
    children()
  </div>
}

test "an axis covers its amounts in round steps" {
  expect axis_for([339.95, 342.2], 100) == Axis { low: 339.5, high: 342.5, step: 0.5, height: 100 }
  expect axis_for([-0.6, 1.1], 100) == Axis { low: -1, high: 1.5, step: 0.5, height: 100 }
  expect axis_for([], 100) == Axis { low: 0, high: 1, step: 1, height: 100 }
}
