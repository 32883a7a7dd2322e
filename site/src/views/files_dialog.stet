// Downloading the season, and opening one that was downloaded.
import browser
import json
import uploads
import widgets/dialog
import ../rules/season { Season }
import ../rules/csv_export { log_as_csv }
import ../state
import ./form_parts { ProblemNote }

fn download(text: Str, extension: Str) {
  Files.download(File([text], "{state.season.settings.title}.{extension}"))
}

pub fn download_unreadable(text: Str) { Files.download(File([text], "Unreadable season.json")) }

pub view FilesDialog(on.open: Season, on.close) {
  var problem: Text? = none

  action open(files: List<File>) {
    skip if running

    file = files.first() else return
    if json.try_decode<Season>(await Files.read_text(file) else "") is some(season) {
      await on.open(season)
      await on.close()
    } else {
      @problem = "{Files.name(file)} isn't a season from this page, or has been damaged."
    }
  }

  <dialog.Dialog aria-label="Download or open" on.close={on.close()}>
    <div class="stack">
      <h2>"Download or open"</h2>
      <p class="muted">
        "The season is kept only in this browser. Download it for a backup, or to pass it on."
      </p>
      <div class="row">
        <button class="primary" on.click={download(json.encode(state.season), "json")}>
          "Download the season"
        </button>
        // Excel needs the byte-order mark to read UTF-8.
        <button on.click={download("\u{feff}{log_as_csv(state.season)}", "csv")}>
          "Export runs as CSV"
        </button>
      </div>
      <uploads.DropZone class="empty" on.files={open(value)}>
        <p>"Drop a downloaded season here"</p>
        <uploads.FileButton accept=".json,application/json" multiple={false} on.files={open(value)}>
          "Choose a file"
        </uploads.FileButton>
      </uploads.DropZone>
      <ProblemNote problem={@problem}/>
      <button class="end" on.click={on.close()}>"Close"</button>
    </div>
  </dialog.Dialog>
}
