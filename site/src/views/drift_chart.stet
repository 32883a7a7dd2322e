// One session's readings, with the line that the reference runs draw through them.
import ../rules/drift { Standing }
import ../rules/evidence { Spot }
import ../rules/lens { Lens }
import ../rules/runs { Amount, Session }
import ../state
import ./axis { Axis, GridLines, Plot, axis_for }
import ./figures { signed }

const height = 260
const column_width = 42

// A run as it's plotted. `foot` is where the reference car would have been just then.
data Point { key place: Size, standing: Standing, value: Amount, foot: Amount? }

fn points_of(session: Session, lens: Lens, is_corrected: Bool) -> List<Point> {
  var points = List<Point>()
  for place, standing in drift.standings(session, lens) {
    if standing is :struck_out { continue }
    score = lens.score(session.runs[place])
    gain = if standing is :reference(_) { some(Amount.units(0)) } else { standing.gain() }
    if is_corrected {
      points.push(Point { place, standing, value: gain else continue, foot: 0 })
    } else {
      foot = gain.map(above => lens.as_reading(score - above))
      points.push(Point { place, standing, value: lens.as_reading(score), foot })
    }
  }

  points
}

fn across(place: Size, session: Session) -> F64 {
  (F64(place) + 0.5) * 100.0 / F64(session.runs.size)
}

pub view DriftChart(session: Session, index: Size) {
  var is_corrected = false

  task show_latest_run {
    restart on session.runs.size

    await next_draw()
    Window.scroll("drift-plot", session.runs.size * column_width, 0)
  }

  points = points_of(session, state.lens, @is_corrected)
  axis = axis_for(points.map(point => point.value), height)
  references = points.filter(point => point.standing is :reference(_))

  <figure class="card stack drift">
    <div class="row">
      <ul class="legend">
        <li class="reference">"Reference run"</li>
        <li class="corrected">"Corrected run"</li>
        <li class="provisional">"Provisional run"</li>
      </ul>
      <div class="segmented end" role="group" aria-label="Plot">
        <button aria-pressed={not @is_corrected} on.click={@is_corrected = false}>"As read"</button>
        <button aria-pressed={@is_corrected} on.click={@is_corrected = true}>
          "Drift removed"
        </button>
      </div>
    </div>
    <Plot axis={axis} id="drift-plot">
      <svg
        height={height + 24}
        style.min-width="{session.runs.size * column_width}px"
        role="img"
        aria-label="The session's runs in order, as listed in the table"
      >
        <GridLines axis={axis}/>
        for i in 1..references.size {
          (from, to) = (references[i - 1], references[i])
          <line
            class="trend"
            x1="{across(from.place, session)}%"
            y1={axis.y(from.value)}
            x2="{across(to.place, session)}%"
            y2={axis.y(to.value)}
          />
        }
        for point in points {
          <Dot
            point={point}
            x={across(point.place, session)}
            axis={axis}
            name={state.name_of(session.runs[point.place].config)}
          />
        }
        for place in 0..session.runs.size {
          <text class="run" x="{across(place, session)}%" y={height + 18}>
            {Spot { session: index, place }.label()}
          </text>
        }
      </svg>
    </Plot>
  </figure>
}

view Dot(point: Point, x: F64, axis: Axis, name: Str) {
  y = axis.y(point.value)
  foot = axis.y(point.foot else point.value)

  <g
    class="point"
    class.reference={point.standing is :reference(_)}
    class.provisional={point.standing is :provisional(_)}
  >
    <line class="stem" x1="{x}%" x2="{x}%" y1={foot} y2={y}/>
    <circle cx="{x}%" cy={y} r="5.5" data-tip={name}/>
    if point.standing.gain() is some(gain) {
      <text x="{x}%" y={if y > foot { y + 20.0 } else { y - 11.0 }}>
        {signed(gain)}
      </text>
    }
  </g>
}
