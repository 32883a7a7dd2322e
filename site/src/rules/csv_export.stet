// Exports the log as rows for a spreadsheet.
import csv
import ./drift { Standing }
import ./evidence { Spot }
import ./lens { Lens }
import ./season { Season }

const header: List<Text> = [
  "Run", "Session", "Date", "Configuration", "Reference car", "Downforce", "Drag", "Standing",
  "Downforce gain", "Drag saved", "Parts", "Note", "Parent", "Area",
]

// A provisional run's gains are left blank, so that a formula can't add them in by accident.
pub fn log_as_csv(season: Season) -> Text {
  var out = csv.Writer.for_people(',')
  out.write_row(header)
  for index, session in season.sessions {
    downforce = drift.standings(session, Lens { measure: :downforce })
    drag = drift.standings(session, Lens { measure: :drag })
    for place, run in session.runs {
      entry = season.family.entry(run.config)
      out.write_row([
        Spot { session: index, place }.label(),
        session.title,
        "{session.date}",
        entry.name,
        season.family.name(session.reference),
        "{run.downforce}",
        "{run.drag}",
        downforce[place].label(),
        corrected_gain(downforce[place]),
        corrected_gain(drag[place]),
        season.family.config(run.config).parts.keys().sorted().join("; "),
        run.note,
        if entry.parent is some(parent) { season.family.name(parent) } else { "" },
        entry.area.label,
      ])
    }
  }

  out.take_text()
}

fn corrected_gain(standing: Standing) -> Text {
  if standing is :corrected(gain) { "{gain}" } else { "" }
}
