// The family tree as it grew. Each configuration has a column, and stands as high as its gains.
import page
import ../place
import ../rules/family { ConfigId, Entry }
import ../rules/verdict { Finding }
import ../state
import ./axis { GridLines, Plot, axis_for }
import ./figures { signed }

const height = 400
const name_room = 104
const column_width = 15
const longest_name = 21
const largest_dot = 7.0

data Node { key id: ConfigId, entry: Entry, x: F64, y: F64, finding: Finding?, is_adopted: Bool }

// A car that's out of view may be far off the axis. Its dot waits at the chart's edge, so that
// tabbing to it doesn't scroll the page away.
fn Node.dot_y(self) -> F64 { @y.clamp(largest_dot, F64(height) - largest_dot) }

fn shortened(name: Str) -> Text {
  if name.size <= longest_name { name } else { "{name.first_bytes(longest_name - 1)}…" }
}

fn tip_for(node: Node) -> Text {
  found = node.finding else return node.entry.name
  "{node.entry.name}: {signed(found.gain)}, {found.verdict.label.lower_ascii()}"
}

// How far across the chart the middle of a column is, in percent.
fn column_x(column: Int, count: Int) -> F64 { (F64(column) + 0.7) * 100.0 / (F64(count) + 0.6) }

// The columns whose dots can be seen, between the axis and the right edge of the box that scrolls.
fn columns_in_view(count: Int) -> List<Int>? {
  box = try page.rect("#tree-plot")
  ticks = try page.rect("#tree-plot > .ticks")
  chart = try page.rect("#tree-plot > :last-child")
  List.filled_by(count, column => column).filter(column => {
    x = chart.x + chart.width * column_x(column, count) / 100.0
    ticks.x + ticks.width - largest_dot < x < box.x + box.width + largest_dot
  })
}

pub view TreeChart(selected: ConfigId) {
  // This is none until the chart has been laid out.
  var in_view: List<Int>? = none

  live levels = state.analysis.trials.levels(state.season.family)
  live axis = {
    all = @levels.values()
    axis_for(@in_view?.filter_map(column => all.get(column)) else all, height)
  }

  fn fit_axis() { @in_view = columns_in_view(@levels.size) }

  // A long season is wider than the screen, and should open where the selection is.
  task show_selected {
    await next_draw()
    column = state.season.family.configs.position(selected) else return
    Window.scroll("tree-plot", max(column - 10, 0) * column_width, 0)
  }

  task follow_layout {
    restart on @levels.size

    await next_draw()
    loop {
      fit_axis()
      await Window.wait_for(["resize"])
    }
  }

  (family, trials) = (state.season.family, state.analysis.trials)
  branch = family.lineage(state.season.current)
  nodes = Map.of(family.entries(), entry => {
    column = @levels.position(entry.id) else panic("every configuration has a level")
    (
      entry.id,
      Node {
        id: entry.id,
        entry,
        x: column_x(column, @levels.size),
        y: @axis.y(@levels[entry.id]),
        finding: trials.finding(entry.id),
        is_adopted: branch.has(entry.id),
      },
    )
  })

  <figure class="card stack">
    <ul class="legend">
      <li data-verdict="gain">"Real gain"</li>
      <li data-verdict="loss">"Real loss"</li>
      <li data-verdict="noise">"Not shown to be real"</li>
      <li data-verdict="provisional">"Provisional"</li>
      <li class="trunk">"Adopted branch"</li>
    </ul>
    <Plot axis={@axis} id="tree-plot" on.scroll={fit_axis()}>
      <svg
        height={height + name_room}
        style.min-width="{nodes.size * column_width}px"
        role="group"
        aria-label="Family tree"
      >
        <GridLines axis={@axis}/>
        for id, node in nodes key id {
          <line
            class="guide"
            class.selected={id == selected}
            x1="{node.x}%"
            x2="{node.x}%"
            y1={node.dot_y()}
            y2={height}
          />
        }
        // The inner <svg> cuts off an edge where it leaves the axis for a car that's out of view.
        <g>
          <svg class="edges" height={height}>
            for node in nodes.values().sorted_by(it => it.is_adopted) {
              parent = nodes[node.entry.parent else continue]
              <Edge parent={parent} child={node}/>
            }
          </svg>
        </g>
        for id, node in nodes key id { <Leaf node={node} is_selected={id == selected}/> }
      </svg>
    </Plot>
  </figure>
}

// An edge runs level with the parent, and then rises or falls by the child's gain.
view Edge(parent: Node, child: Node) {
  <g
    class="edge"
    class.adopted={child.is_adopted}
    class.unsure={child.finding?.is_provisional else true}
  >
    <line x1="{parent.x}%" x2="{child.x}%" y1={parent.y} y2={parent.y}/>
    <line class="rise" x1="{child.x}%" x2="{child.x}%" y1={parent.y} y2={child.y}/>
  </g>
}

// The inner <svg> moves the origin to the node's column, which a transform can't do by percent.
view Leaf(node: Node, is_selected: Bool) {
  <svg
    x="{node.x}%"
    class="node"
    class.adopted={node.is_adopted}
    class.selected={is_selected}
    data-verdict={node.finding?.verdict else :noise}
  >
    <a href={place.of_config(node.id)} aria-label={tip_for(node)}>
      <circle class="ring" cy={node.dot_y()} r="12" data-tip={tip_for(node)}/>
      <circle class="dot" cy={node.dot_y()} r={if node.is_adopted { largest_dot } else { 5.0 }}/>
      <text transform="translate(4 {height + 10}) rotate(-50)">{shortened(node.entry.name)}</text>
    </a>
  </svg>
}
