import json
import test_tabs { css, open_tab, role }
import ./helpers {
  choose_file, enter, exported, exported_plans, last_toast, load_of, loads_in, open_empty_project,
  open_small_project, open_with, sample_loads, saved_project,
}
import ./rules/bundle { Bundle, write_bundle }
import ./rules/fixtures {
  accepted, checked_small_project, one_of_each_verdict, plant_of, small_project,
}
import ./rules/project { Alarm, Screen }
import ./rules/sample { sample }

with test_tabs

test "the download has the layout as it's been edited, and each screen's plan" {
  tab = open_small_project()
  enter(tab, "Project name", "Rig B")
  tab.click("Slow Pressure to 500 ms")
  tab.click("Export")
  expect tab.count(css("dialog .alert")) == 0
  tab.click("Download")
  file = tab.downloads()[0]
  bundle = json.decode<Bundle>(file.text())
  expect file.name == "rig-b.json" and bundle.layout == saved_project(tab)
  expect bundle.reading_plan.map(it => it.load) == ["8.9%", "6.3%"]
  expect bundle.reading_plan[0].requests.map(it => (it.first_word, it.words, it.every_ms))
    == [(0, 1, 1000), (100, 3, 500), (108, 1, 2000), (200, 1, 1000)]
  expect bundle.reading_plan[0].requests[1].serves == ["Pressure", "Burner"]
}

// The request at 220 passes over a fault word, but only every 2 s.
test "the download gives the order on the line, and which requests serve an alarm" {
  tab = open_tab("/")
  text = exported(tab)
  expect text.lines()[2] == `  "sending_order": "overdue alarms, then nearest deadline",`
  expect text.lines()[3] == `  "alarm_overdue_ms": 2000,`
  conveyors = json.decode<Bundle>(text).reading_plan[1].requests
  expect conveyors.filter(it => it.serves_alarm).map(it => it.first_word) == [0, 200, 216, 224, 232]
  expect conveyors.filter(it => not it.serves_alarm).map(it => it.first_word)
    == [121, 140, 220, 230]
}

test "an export opens with the order's fields, and so does an earlier one without them" {
  lines = write_bundle(sample()).lines().map(line => "{line}")
  fields = [`"sending_order"`, `"alarm_overdue_ms"`, `"serves_alarm"`]
  earlier = lines.filter(line => not fields.any(field => line.contains(field)))
  expect earlier.size < lines.size
  tab = open_small_project()
  choose_file(tab, each(lines, earlier).join("\n"))
  tab.click("Replace")
  expect saved_project(tab) == sample().project
}

test "the dialog shows the file that's downloaded" {
  tab = open_small_project()
  expect exported(tab) == write_bundle(checked_small_project())
  tab.click("Export")
  expect tab.has_text(css("dialog"), `"width": 10`)
    and not tab.has_text(css("dialog"), `"width": 48`)
}

test "the export warns of a screen that can't be kept fresh" {
  tab = open_tab("/")
  tab.click("Export")
  expect tab.count(css("dialog .alert")) == 1 and tab.has_text(css("dialog .alert"), "Conveyors")
}

test "the page, the export's warnings and its file agree on each kind of verdict" {
  tab = open_with(one_of_each_verdict())
  for name in ["Fresh", "Tight", "Late", "Overloaded"] {
    tab.click("Open {name}")
    expect tab.texts(css(".headline .badge")) == [name]
  }

  expect tab.texts(css(".screen-load.danger")) == ["78.9%", "154.0%"]
  tab.click("Export")
  expect tab.texts(css("dialog .alert")) == [
    "The connection can't keep Late fresh. Its load is 78.9%, and some answers will be late.",
    "The connection can't keep Overloaded fresh. Its load is 154.0%, and some answers will be late.",
  ]
  tab.click("Close")
  expect exported_plans(tab).map(it => (it.screen, it.load, it.verdict)) == [
    ("Fresh", "8.5%", :fresh),
    ("Tight", "85.1%", :tight),
    ("Late", "78.9%", :late),
    ("Overloaded", "154.0%", :overloaded),
  ]
}

// Boiler has the small project's four requests, one for each motor, and one more for the hours of
// each of its own twelve.
test "a long plan is listed and downloaded in full" {
  tab = open_with(plant_of(24))
  tab.click("Reading plan")
  listed =
    tab.texts(css("tbody td")).chunks(6).map(cells => cells[0].cut_text("–").0.to_int() else -1)
  requests = exported_plans(tab)[0].requests
  expect requests.size == 4 + 24 + 12 and requests.map(it => it.first_word) == listed
  expect requests.last()?.serves == ["Motor 23: Fault"]
}

test "opening a file asks first, and can be undone" {
  tab = open_tab("/")
  choose_file(tab, write_bundle(checked_small_project()))
  tab.click("Cancel")
  expect tab.is_disabled("Undo")
  choose_file(tab, write_bundle(checked_small_project()))
  tab.click("Replace")
  expect load_of(tab) == "13.1%"
  tab.click("Undo")
  expect tab.texts(css(".screen-name")) == ["Filler", "Conveyors", "Pasteurizer"]
}

test "the question before a project is replaced says how far Undo goes" {
  set_time_limit(180s)
  tab = open_tab("/")
  choose_file(tab, write_bundle(checked_small_project()))
  question = tab.texts(css("dialog")).join("")
  tab.click("Replace")
  tab.focus("Gauge Feed")
  for nudge in 0..200 {
    tab.press(if nudge % 2 == 0 { "right" } else { "left" })
  }

  var steps = 0
  while tab.is_enabled("Undo") {
    tab.press("ctrl+z")
    steps += 1
  }

  expect steps == 200 and saved_project(tab).name == "Test rig"
  expect question.contains("200 steps") and question.contains("export it first")
}

// Every screen's plan names every alarm, and there's no limit on screens.
test "the export of a large plant opens again" {
  set_time_limit(180s)
  var project = small_project()
  project.alarms = List.filled_by(990, i => Alarm {
    id: 1000 + i,
    message: "Temperature too high in heating zone {i}",
    address: 1000 + i / 16,
    bit: i % 16,
  })

  project.screens.append(List.filled_by(150, i => Screen { id: 3000 + i, name: "Zone {i}" }))
  text = write_bundle(accepted(project))
  expect text.size > 8_000_000
  tab = open_tab("/")
  choose_file(tab, text)
  expect last_toast(tab) == "" and tab.is_visible("Open “Test rig”?")
}

test "a file that breaks a rule is turned down with the reason" {
  tab = open_tab("/")
  choose_file(
    tab,
    write_bundle(checked_small_project()).replace(`"address": 102`, `"address": 101`),
  )
  expect last_toast(tab).contains("“Burner” at 101 would split “Pressure” at 100–101.")
  expect tab.is_disabled("Undo")
}

test "a file that isn't text is turned down" {
  tab = open_tab("/")
  choose_file(tab, [0xff, 0xfe, 0xfc])
  expect last_toast(tab).contains("That file wasn't opened. It isn't a text file.")
  expect tab.is_disabled("Undo")
}

test "loading the sample asks first, and can be undone" {
  tab = open_empty_project()
  tab.click("New")
  tab.click("Sample bottling line")
  expect tab.is_visible("Load the sample?")
  tab.click("Replace")
  expect loads_in(tab) == sample_loads
  tab.click("Undo")
  expect tab.value("Project name") == "New panel" and loads_in(tab) == ["0.0%"]
}

test "an empty project has something to say on every page" {
  tab = open_empty_project()
  expect load_of(tab) == "0.0%" and tab.has_text(css("#field"), "This screen is empty.")
  tab.click("Preview")
  expect tab.is_disabled("Trip an alarm")
  for (section, words) in [
    ("Reading plan", "There's nothing to read yet."),
    ("Tags", "There are no tags yet."),
    ("Motor blocks", "No motor uses this block yet."),
    ("Alarms", "There are no alarms yet."),
    ("Controller", "Every word may be read."),
  ] {
    tab.click(role(:tab, section))
    expect tab.has_text(css("main"), words)
  }
}
