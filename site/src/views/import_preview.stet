// What an import would do: its totals, and then its sessions, new configurations and new parts.
import fields
import locale
import extra/data_table
import ../rules/parts { Change, Parts }
import ../rules/sheet_lookalikes { Lookalikes }
import ../rules/sheet_preview { Preview }
import ./parts_views { PartsList }

const longest_unfolded = 25

pub view ImportPreview(preview: Preview) {
  logged = preview.sessions.sum(session => session.logged_runs)
  provisional = preview.sessions.sum(session => session.provisional_runs)

  <div class="stack preview">
    <p class="alert summary" role="status">
      if preview.new_runs() == 0 {
        "There's nothing new: {logged.with_noun("run is", "runs are")} already logged."
      } else {
        <span>"{preview.new_runs().with_noun("new run")}, "</span>
        <span>"{logged.with_commas()} already logged, "</span>
        <span>"{provisional.with_commas()} provisional, "</span>
        <span>"and {preview.new_configs.size.with_noun("new configuration")}."</span>
      }
    </p>
    for session in preview.sessions {
      other = session.seems_to_repeat else continue
      <p class="alert warning">
        "{session.title} would be a new session, but it repeats runs of {other.title} on {other.date}. If they're the same runs, give the two the same title and date."
      </p>
    }
    if not preview.lookalikes.is_empty() { <LooksLogged lookalikes={preview.lookalikes}/> }
    if preview.starting_car is some(car) {
      parts = car.change.fitted
      <Section
        class="starting-car"
        title="The starting car becomes {car.name}, with {parts.size.with_noun("part")}"
        size={parts.size}
      >
        <PartsList parts={parts} change={Change {}}/>
      </Section>
    }
    <Section title={preview.sessions.size.with_noun("session")} size={preview.sessions.size}>
      <Sessions preview={preview}/>
    </Section>
    if not preview.new_configs.is_empty() {
      count = preview.new_configs.size
      <Section title={count.with_noun("new configuration")} size={count}>
        <NewConfigs preview={preview}/>
      </Section>
    }
    if not preview.new_parts.is_empty() {
      count = preview.new_parts.size
      <Section class="new-parts" title="{count.with_noun("part")} never seen before" size={count}>
        <PartsList parts={preview.new_parts} change={Change {}}/>
      </Section>
    }
  </div>
}

view LooksLogged(lookalikes: List<Lookalikes>) {
  <div class="alert warning looks-logged">
    <ul>
      for found in lookalikes {
        <li>"{rows_that_look(found.rows)} logged in {found.title}."</li>
      }
    </ul>
    <p>
      "A run on that date has the same parts, downforce and drag. A run that's logged twice can make a gain look real."
    </p>
  </div>
}

fn rows_that_look(rows: [Int]) -> Text {
  last = rows[rows.size - 1]
  if rows.size == 1 { return "Row {last} looks" }
  "Rows {rows[..rows.size - 1].map(row => "{row}").join(", ")} and {last} look"
}

// A long list starts folded, so that it doesn't bury the others on a phone.
view Section(title: Str, size: Int, children: view(), ...details) {
  <details open={size <= longest_unfolded} ...>
    <summary>{title}</summary>
    children()
  </details>
}

data SessionRow { id: Int, title: Text, reference: Text, new: Int, logged: Int, provisional: Int }
SessionRow is fields.Fields

const session_columns: List<data_table.Column> = [
  data_table.column("title", "Session", sortable: false, cell_class: "wrap"),
  data_table.column("reference", "Reference car", sortable: false, cell_class: "wrap"),
  data_table.column("new", "New", sortable: false),
  data_table.column("logged", "Already logged", sortable: false),
  data_table.column("provisional", "Provisional", sortable: false),
]

view Sessions(preview: Preview) {
  live rows = preview.sessions.map(session => SessionRow {
    id: session.id,
    title: "{session.title} · {locale.date(session.date)}",
    reference: preview.after.family.name(session.reference),
    new: session.new_runs,
    logged: session.logged_runs,
    provisional: session.provisional_runs,
  })

  live table = data_table.table(@rows, row => "{row.id}", session_columns)

  <data_table.Table table={@table} label="Sessions in the sheet" class="sheet-sessions"/>
  if @table.page_count > 1 { <data_table.Footer table={@table}/> }
}

data ConfigRow { id: Int, name: Text, parent: Text }
ConfigRow is fields.Fields

const config_columns: List<data_table.Column> = [
  data_table.column("name", "Configuration", sortable: false, cell_class: "wrap"),
  data_table.column("parent", "Built on", sortable: false, cell_class: "wrap"),
  data_table.column("change", "Change", cell_class: "wrap", has_data: false),
]

view NewConfigs(preview: Preview) {
  live family = preview.after.family
  live rows = preview.new_configs.map(entry => ConfigRow {
    id: entry.id,
    name: entry.name,
    parent: @family.name(entry.parent else panic("only the starting car has no parent")),
  })

  live table = data_table.table(@rows, row => "{row.id}", config_columns)

  <data_table.Table table={@table} label="New configurations" class="new-configs">
    view cell(row, field) {
      config = @family.configs.get(row.id) else return
      match field {
        "change" => <PartsList parts={Parts()} change={config.entry.change}/>
        else => "{@table.cell_text(row, field)}"
      }
    }
  </data_table.Table>
  if @table.page_count > 1 { <data_table.Footer table={@table}/> }
}
