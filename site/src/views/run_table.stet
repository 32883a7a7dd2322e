// One session's runs, in the order that they were made.
import fields
import extra/data_table
import ../place
import ../rules/drift
import ../rules/evidence { Spot }
import ../rules/runs { Amount, RunId, Session }
import ../state
import ./figures { signed }
import ./run_dialog { RunDialog }
import ./run_menu { RunMenu }

data Row { id: RunId, place: Int, label: Text, name: Text, downforce: Amount, drag: Amount }
Row is fields.Fields

const columns: List<data_table.Column> = [
  data_table.column("label", "Run", sortable: false),
  data_table.column("name", "Configuration", sortable: false, cell_class: "wrap"),
  data_table.column("downforce", "Downforce", sortable: false),
  data_table.column("drag", "Drag", sortable: false),
  data_table.column("gain", "Gain on reference", numeric: true, has_data: false),
  data_table.column("standing", "Standing", has_data: false),
  data_table.actions_column("Actions"),
]

pub view RunTable(session: Session, index: Size) {
  var query = data_table.Query { page_size: 100 }
  var editing: RunId? = none

  live standings = drift.standings(session, state.lens)
  live rows = List.filled_by(session.runs.size, place => {
    run = session.runs[place]
    label = Spot { session: index, place }.label()
    Row {
      id: run.id,
      place,
      label,
      name: state.name_of(run.config),
      downforce: run.downforce,
      drag: run.drag,
    }
  })

  live table = data_table.table(@rows, row => "{row.id}", columns, @query, on.query: @query = value)

  <data_table.Table table={@table} label="Runs" class="runs" empty="No runs yet.">
    view cell(row, field) {
      run = session.runs.get(row.place) else return
      standing = @standings.get(row.place) else return
      match field {
        "label" => "{row.label}"
        "name" => {
          <a href={place.of_config(run.config)}>{row.name}</a>
          if not run.note.is_empty() { <small class="note">{run.note}</small> }
        }
        "downforce" => <span class="reading" class.struck={run.is_struck_out}>
          "{row.downforce}"
        </span>
        "drag" => <span class="reading" class.struck={run.is_struck_out}>"{row.drag}"</span>
        "gain" => <span class="figure" class.warning={standing is :provisional(_)}>
          if standing.gain() is some(gain) { {signed(gain)} } else { "–" }
        </span>
        "actions" => <RunMenu
          session={session.id}
          run={run}
          name={row.label}
          is_first={row.place == 0}
          is_last={row.place == session.runs.size - 1}
          on.amend={@editing = run.id}
        />
        else => <span
          class="status"
          class.reference={standing is :reference(_)}
          class.warning={standing is :provisional(_)}
        >
          {standing.label()}
          if standing is :reference(some(miss)) {
            <small
              class="muted"
              data-tip="Its distance from the line between its neighbors, which counts toward the scatter"
            >
              "off by {miss.abs()}"
            </small>
          }
        </span>
      }
    }
  </data_table.Table>
  if @table.page_count > 1 { <data_table.Footer table={@table}/> }
  if session.runs.find_where(run => run.id == @editing) is some(at) {
    <RunDialog
      key={@editing}
      run={session.runs[at]}
      label={@rows[at].label}
      on.close={@editing = none}
    />
  }
}
