// Replacing the project with a file, the sample or an empty one.
import test_tabs { css, open_tab, role }
import ./helpers {
  choose_file, last_toast, load_of, loads_in, open_empty_project, open_small_project, sample_loads,
  saved_project,
}
import ./rules/bundle { write_bundle }
import ./rules/fixtures { accepted, checked_small_project, small_project }
import ./rules/project { Alarm, Screen }
import ./rules/sample { sample }

with test_tabs

test "opening a file asks first, and can be undone" {
  tab = open_tab("/")
  choose_file(tab, write_bundle(checked_small_project()))
  tab.click("Cancel")
  expect tab.is_disabled("Undo")
  choose_file(tab, write_bundle(checked_small_project()))
  tab.click("Replace")
  expect load_of(tab) == "13.1%"
  tab.click("Undo")
  expect tab.texts(css(".screen-name")) == ["Filler", "Conveyors", "Pasteurizer"]
}

test "an export opens with the order's fields, and so does an earlier one without them" {
  lines = write_bundle(sample()).lines().map(line => "{line}")
  fields = [`"sending_order"`, `"alarm_overdue_ms"`, `"serves_alarm"`]
  earlier = lines.filter(line => not fields.any(field => line.contains(field)))
  expect earlier.size < lines.size
  tab = open_small_project()
  choose_file(tab, each(lines, earlier).join("\n"))
  tab.click("Replace")
  expect saved_project(tab) == sample().project
}

// Every screen's plan names every alarm, and there's no limit on screens.
test "the export of a large plant opens again" {
  set_time_limit(180s)
  var project = small_project()
  project.alarms = List.filled_by(990, i => Alarm {
    id: 1000 + i,
    message: "Temperature too high in heating zone {i}",
    address: 1000 + i / 16,
    bit: i % 16,
  })

  project.screens.append(List.filled_by(150, i => Screen { id: 3000 + i, name: "Zone {i}" }))
  text = write_bundle(accepted(project))
  expect text.size > 8_000_000
  tab = open_tab("/")
  choose_file(tab, text)
  expect last_toast(tab) == "" and tab.is_visible("Open “Test rig”?")
}

test "a file that breaks a rule is turned down with the reason" {
  tab = open_tab("/")
  choose_file(
    tab,
    write_bundle(checked_small_project()).replace(`"address": 102`, `"address": 101`),
  )
  expect last_toast(tab).contains("“Burner” at 101 would split “Pressure” at 100–101.")
  expect tab.is_disabled("Undo")
}

test "a file that isn't text is turned down" {
  tab = open_tab("/")
  choose_file(tab, [0xff, 0xfe, 0xfc])
  expect last_toast(tab).contains("That file wasn't opened. It isn't a text file.")
  expect tab.is_disabled("Undo")
}

test "loading the sample asks first, and can be undone" {
  tab = open_empty_project()
  tab.click("New")
  tab.click("Sample bottling line")
  expect tab.is_visible("Load the sample?")
  tab.click("Replace")
  expect loads_in(tab) == sample_loads
  tab.click("Undo")
  expect tab.value("Project name") == "New panel" and loads_in(tab) == ["0.0%"]
}

test "an empty project has something to say on every page" {
  tab = open_empty_project()
  expect load_of(tab) == "0.0%" and tab.has_text(css("#field"), "This screen is empty.")
  tab.click("Preview")
  expect tab.is_disabled("Trip an alarm")
  for (section, words) in [
    ("Reading plan", "There's nothing to read yet."),
    ("Tags", "There are no tags yet."),
    ("Motor blocks", "No motor uses this block yet."),
    ("Alarms", "There are no alarms yet."),
    ("Controller", "Every word may be read."),
  ] {
    tab.click(role(:tab, section))
    expect tab.has_text(css("main"), words)
  }
}
