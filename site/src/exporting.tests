// The export, and its dialog.
import json
import test_tabs { css, open_tab }
import ./helpers { enter, exported, exported_plans, open_small_project, open_with, saved_project }
import ./rules/bundle { Bundle, write_bundle }
import ./rules/fixtures { checked_small_project, one_of_each_verdict, plant_of }

with test_tabs

test "the download has the layout as it's been edited, and each screen's plan" {
  tab = open_small_project()
  enter(tab, "Project name", "Rig B")
  tab.click("Slow Pressure to 500 ms")
  tab.click("Export")
  expect tab.count(css("dialog .alert")) == 0
  tab.click("Download")
  file = tab.downloads()[0]
  bundle = json.decode<Bundle>(file.text())
  expect file.name == "rig-b.json" and bundle.layout == saved_project(tab)
  expect bundle.reading_plan.map(it => it.load) == ["8.9%", "6.3%"]
  expect bundle.reading_plan[0].requests.map(it => (it.first_word, it.words, it.every_ms))
    == [(0, 1, 1000), (100, 3, 500), (108, 1, 2000), (200, 1, 1000)]
  expect bundle.reading_plan[0].requests[1].serves == ["Pressure", "Burner"]
}

// The request at 220 passes over a fault word, but only every 2 s.
test "the download gives the order on the line, and which requests serve an alarm" {
  tab = open_tab("/")
  text = exported(tab)
  expect text.lines()[2] == `  "sending_order": "overdue alarms, then nearest deadline",`
  expect text.lines()[3] == `  "alarm_overdue_ms": 2000,`
  conveyors = json.decode<Bundle>(text).reading_plan[1].requests
  expect conveyors.filter(it => it.serves_alarm).map(it => it.first_word) == [0, 200, 216, 224, 232]
  expect conveyors.filter(it => not it.serves_alarm).map(it => it.first_word)
    == [121, 140, 220, 230]
}

test "the dialog shows the file that's downloaded" {
  tab = open_small_project()
  expect exported(tab) == write_bundle(checked_small_project())
  tab.click("Export")
  expect tab.has_text(css("dialog"), `"width": 10`)
    and not tab.has_text(css("dialog"), `"width": 48`)
}

test "the export warns of a screen that can't be kept fresh" {
  tab = open_tab("/")
  tab.click("Export")
  expect tab.count(css("dialog .alert")) == 1 and tab.has_text(css("dialog .alert"), "Conveyors")
}

test "the page, the export's warnings and its file agree on each kind of verdict" {
  tab = open_with(one_of_each_verdict())
  for name in ["Fresh", "Tight", "Late", "Overloaded"] {
    tab.click("Open {name}")
    expect tab.texts(css(".headline .badge")) == [name]
  }

  expect tab.texts(css(".screen-load.danger")) == ["78.9%", "154.0%"]
  tab.click("Export")
  expect tab.texts(css("dialog .alert")) == [
    "The connection can't keep Late fresh. Its load is 78.9%, and some answers will be late.",
    "The connection can't keep Overloaded fresh. Its load is 154.0%, and some answers will be late.",
  ]
  tab.click("Close")
  expect exported_plans(tab).map(it => (it.screen, it.load, it.verdict)) == [
    ("Fresh", "8.5%", :fresh),
    ("Tight", "85.1%", :tight),
    ("Late", "78.9%", :late),
    ("Overloaded", "154.0%", :overloaded),
  ]
}

// Boiler has the small project's four requests, one for each motor, and one more for the hours of
// each of its own twelve.
test "a long plan is listed and downloaded in full" {
  tab = open_with(plant_of(24))
  tab.click("Reading plan")
  listed =
    tab.texts(css("tbody td")).chunks(6).map(cells => cells[0].cut_text("–").0.to_int() else -1)
  requests = exported_plans(tab)[0].requests
  expect requests.size == 4 + 24 + 12 and requests.map(it => it.first_word) == listed
  expect requests.last()?.serves == ["Motor 23: Fault"]
}
