import csv
import json
import test_tabs { BrowserTab, css, open_tab, role }
import ./helpers { drifting_season, open_with, worked_season }

with test_tabs

fn open_files(tab: BrowserTab) {
  tab.click("Season")
  tab.click("Download or open…")
}

fn drop(tab: BrowserTab, name: Str, bytes: [u8]) {
  tab.add_file(name, "application/json", bytes)
  tab.drop_files(css(".drop-zone"), [name])
}

test "a downloaded season opens in another browser with the same answer" {
  tab = open_with(worked_season())
  open_files(tab)
  tab.click("Download the season")
  file = tab.downloads()[0]
  other = open_tab("/", browser: "laptop")
  open_files(other)
  drop(other, file.name, file.body)
  expect other.texts(css(".totals .figure")) == ["+2.45", "+1.75", "+1.50 ± 0.10"]
}

test "opening a file asks before it replaces someone's own season" {
  tab = open_with(drifting_season())
  open_files(tab)
  drop(tab, "other.json", json.encode(worked_season()))
  tab.click("Replace")
  expect tab.texts(css(".steps a")) == ["fence+fin", "vane", "flap"]
}

test "a file whose log is impossible is refused" {
  tab = open_with(drifting_season())
  open_files(tab)
  drop(tab, "forged.json", json.encode(worked_season()).replace(`["vane"]`, `["fin"]`))
  expect tab.texts(role(:alert))
    == ["forged.json isn't a season from this page, or has been damaged."]
}

test "the export has each run's parts and corrected gains, and none for a provisional run" {
  tab = open_with(drifting_season())
  open_files(tab)
  tab.click("Export runs as CSV")
  rows = csv.rows(tab.downloads()[0].body.utf8_lossy(), ',')
  expect rows[0][10..] == ["Parts", "Note", "Parent", "Area"]
  expect rows[2..].map(row => row.join(",")) == [
    "1.02,Session,2027-01-04,Fin,Launch,402.00,100.30,Corrected,1.00,-0.20,fin; floor; old wing,,Launch,Floor",
    "1.03,Session,2027-01-04,Launch,Launch,402.00,100.20,Reference,,,floor; old wing,,,Other or several",
    "1.04,Session,2027-01-04,Fin,Launch,404.00,100.50,Provisional,,,fin; floor; old wing,,Launch,Floor",
  ]
}
