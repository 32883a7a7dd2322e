// Imports a sheet of runs and their parts, once the person has seen what that would do.
import router
import time
import uploads
import widgets/dialog
import widgets/toasts
import ../place
import ../rules/config_draft { known_parts }
import ../rules/row_checks { BadRow }
import ../rules/season { Refusal, Season }
import ../rules/sheet_cells { BadHeader, Cells, Column, read_cells }
import ../rules/sheet_lookalikes { Lookalikes }
import ../rules/sheet_preview { Preview, preview_of }
import ../rules/sheet_rows { read_sheet }
import ../state
import ./form_parts { ProblemNote }
import ./import_preview { ImportPreview }

var is_open = false

pub fn open_import() { @is_open = true }

pub view ImportDialog() {
  if @is_open { <ImportForm/> }
}

type Source = blank | bad_header(BadHeader) | cells(Cells)

fn source_of(text: Str) -> Source {
  if text.is_blank() { return :blank }
  Source.cells(read_cells(text)) catch header { :bad_header(header) }
}

fn Source.lacks(self, column: Column) -> Bool {
  self is :cells(cells) and not cells.columns.has(column)
}

type Outcome =
  | waiting(hint: Text)
  | unreadable(message: Text)
  | refused(List<BadRow>)
  | ready(Preview)

fn outcome_of(source: Source, title: Str, date: time.Date?, season: Season) -> Outcome {
  cells = match source {
    :blank => return :waiting("Nothing changes until you've seen a preview.")
    :bad_header(:repeats(column)) =>
      return :unreadable("The first row names two {column.label} columns.")
    :bad_header(:lacks(columns)) => return :unreadable(
      "The first row names no {columns.map(it => Text(it.label)).join(" or ")} column."
    )
    :cells(found) => found
  }

  if cells.lines.is_empty() and cells.bad_rows.is_empty() {
    return :waiting("There are no rows under the header.")
  }

  if source.lacks(:session) and title.is_blank() {
    return :waiting("Give the session's title to see a preview.")
  }

  if source.lacks(:date) and date is none {
    return :waiting("Give the session's date to see a preview.")
  }

  sheet = read_sheet(cells, title, date, known_parts(season.family))
  Outcome.ready(preview_of(season, sheet)) catch refused { :refused(refused.bad_rows) }
}

// What's saved is just what was previewed, so it's refused if the season has changed since.
fn accept(preview: Preview) {
  runs = preview.new_runs().with_noun("run")
  state.change("importing {runs}", it => {
    if it != preview.before { fail Refusal.stale }
    it = copy preview.after
  })

  @is_open = false
  toasts.show("Imported {runs}.")
  if preview.sessions.last_where(session => session.new_runs > 0) is some(last) {
    router.push(place.of_session(last.id))
  }
}

view ImportForm() {
  var text = ""
  var problem: Text? = none

  // These start blank. Were the date today's, yesterday's sheet would pass for a new session.
  var title = ""
  var date: time.Date? = none

  // The tick covers just the rows that were shown, since another tab can make more look logged.
  var said_new = List<Lookalikes>()

  live source = source_of(@text)
  live outcome = outcome_of(@source, @title, @date, state.season)
  live can_import = @outcome is :ready(preview) and preview.can_import(@said_new)

  // Opening a file does this, and so does any field's input, which bubbles up to their box.
  fn clear_tick() { @said_new = [] }

  action open(files: List<File>) {
    queue if running

    file = files.first() else return
    contents = await Files.read_text(file)
    @text = contents else ""
    clear_tick()
    @problem = if contents is none {
      "{Files.name(file)} couldn't be read. Save it as a CSV file in UTF-8."
    } else {
      none
    }
  }

  fn submit() {
    if @can_import and @outcome is :ready(preview) { accept(copy preview) }
  }

  <dialog.AlertDialog class="import" aria-label="Import a sheet" on.close={@is_open = false}>
    <form on.submit={submit() catch refusal { @problem = refusal.message }}>
      <h2>"Import a sheet"</h2>
      <div class="fields" on.input={clear_tick()}>
        <uploads.DropZone class="stack" on.files={open(value)}>
          <label>
            "Sheet"
            <textarea
              spellcheck="false"
              placeholder="Parts, Downforce, Drag\nNose; Wing 1, 340.25, 98.10"
              value={edit @text}
              on.input={@problem = none}
            ></textarea>
            <small>
              "Paste it with its header row. It needs Parts (the car's whole list, with semicolons between), Downforce and Drag. "
              "It may have Session, Date, Configuration, Reference car, Parent, Area, Standing and Note."
            </small>
          </label>
          <div class="row">
            <uploads.FileButton
              accept=".csv,.tsv,.txt,text/csv"
              multiple={false}
              on.files={open(value)}
            >
              "Choose a CSV file"
            </uploads.FileButton>
          </div>
        </uploads.DropZone>
        if @source.lacks(:session) or @source.lacks(:date) {
          <div class="pair">
            if @source.lacks(:session) {
              <label>
                "Session" <input autocomplete="off" value={edit @title}/>
              </label>
            }
            if @source.lacks(:date) {
              <label>"Date" <input type="date" value={edit @date}/></label>
            }
          </div>
        }
      </div>
      <ProblemNote problem={@problem}/>
      match @outcome {
        :waiting(hint) => <p class="muted hint">{hint}</p>
        :unreadable(message) => <ProblemNote problem={message}/>
        :refused(bad_rows) => <BadRows bad_rows={bad_rows}/>
        :ready(preview) => <ImportPreview preview={preview}/>
      }
      <footer>
        if @outcome is :ready(preview) and not preview.lookalikes.is_empty() {
          <label class="said-new">
            <input
              type="checkbox"
              checked={@can_import}
              on.change={@said_new = if checked { preview.lookalikes } else { [] }}
            />
            "These are new runs"
          </label>
        }
        <button type="button" on.click={@is_open = false}>"Cancel"</button>
        <button class="primary" disabled={not @can_import}>"Import"</button>
      </footer>
    </form>
  </dialog.AlertDialog>
}

view BadRows(bad_rows: List<BadRow>) {
  <ProblemNote problem="The sheet has {bad_rows.size.with_noun("bad row")}, so none of it can be imported."/>
  <ul class="bad-rows" aria-label="Bad rows">
    for bad in bad_rows key bad.number {
      <li><strong>"Row {bad.number}"</strong> " {bad.reason}."</li>
    }
  </ul>
}
