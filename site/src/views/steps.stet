// The adopted branch, step by step, with each gain stacked on those before it.
import fields
import extra/data_table
import ../place
import ../rules/ledger { booked_in }
import ../rules/promises { Step }
import ../rules/runs { Amount }
import ../state
import ./figures { Gain, Scale, Scatter, Span, Track, VerdictBadge, scale_for, signed }

data Row { index: Int, name: Text, before: Amount, after: Amount }
Row is fields.Fields

fn rows_for(steps: [Step]) -> List<Row> {
  List.filled_by(steps.size, index => Row {
    index,
    name: state.name_of(steps[index].config),
    before: booked_in(steps[..index]),
    after: booked_in(steps[..index + 1]),
  })
}

const columns: List<data_table.Column> = [
  data_table.column("name", "Step", sortable: false),
  data_table.column("verdict", "Verdict", has_data: false),
  data_table.column("gain", "Gain", numeric: true, has_data: false),
  data_table.column("climb", "How it stacks up", cell_class: "chart wide-only", has_data: false),
  data_table.column("after", "Running total", sortable: false),
]

// Where a step's bar would have reached, had it kept its promise or been confirmed.
fn reach(row: Row, step: Step) -> Amount { row.before + (step.promise?.gain else 0) }

pub view Steps(steps: List<Step>) {
  var query = data_table.Query { page_size: 100 }
  live rows = rows_for(steps)
  live scale =
    scale_for(@rows.map(row => row.after) + @rows.map(row => reach(row, steps[row.index])))
  live table =
    data_table.table(@rows, row => "{row.index}", columns, @query, on.query: @query = value)

  <data_table.Table
    table={@table}
    label="Adopted steps"
    class="steps"
    empty="The car is still as the season began."
  >
    view cell(row, field) {
      step = steps.get(row.index) else return
      match field {
        "name" => <a href={place.of_config(step.config)}>{row.name}</a>
        "verdict" => <VerdictBadge finding={step.finding}/>
        "gain" => {
          <Gain finding={step.finding}/> <Scatter finding={step.finding}/>
        }
        "climb" => <Climb row={row} step={step} scale={@scale}/>
        else => <span class="figure">{signed(row.after)}</span>
      }
    }
  </data_table.Table>
  if @table.page_count > 1 { <data_table.Footer table={@table}/> }
}

view Climb(row: Row, step: Step, scale: Scale) {
  <Track scale={scale}>
    if reach(row, step) != row.after {
      <Span class="outline" scale={scale} from={row.before} to={reach(row, step)}/>
    }
    if step.is_booked() {
      <Span
        class="solid"
        data-verdict={step.finding?.verdict}
        scale={scale}
        from={row.before}
        to={row.after}
      />
    }
  </Track>
}
