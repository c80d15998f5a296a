// Undo and Redo.
import test_tabs { css, open_tab }
import ./helpers {
  choose_file, enter, load_of, loads_in, open_small_project, sample_loads, saved_project,
}
import ./rules/bundle { write_bundle }
import ./rules/fixtures { checked_small_project }

with test_tabs

test "a new rate changes the load, lasts through a reload, and can be undone and redone" {
  tab = open_small_project()
  tab.click("Gauge Pressure")
  tab.click("1 s")
  expect load_of(tab) == "6.8%"
  tab.click("Undo")
  expect load_of(tab) == "13.1%" and tab.is_disabled("Undo")
  tab.click("Redo")
  tab.reload()
  expect load_of(tab) == "6.8%"
}

test "undo opens the screen that it changes" {
  tab = open_small_project()
  tab.click("Slow Pressure to 500 ms")
  tab.click("Open Pumps")
  tab.click("Undo")
  expect load_of(tab) == "13.1%"
}

test "moving a motor changes the other screens' plans, and Undo changes them back" {
  set_time_limit(120s)
  tab = open_tab("/")
  tab.focus("Motor Capper")
  enter(tab, "Base address", "300")
  moved = loads_in(tab)
  tab.click("List the words")
  for screen in ["Conveyors", "Pasteurizer"] {
    tab.click("Touch {screen}")
    expect tab.texts(css(".listing li")).has("Reads 300 every 1 s")
  }

  tab.click("Undo")
  expect loads_in(tab) == sample_loads
  tab.click("Redo")
  expect loads_in(tab) == moved
  tab.reload()
  expect loads_in(tab) == moved and moved[2] != "41.6%"
}

test "the question before a project is replaced says how far Undo goes" {
  set_time_limit(180s)
  tab = open_tab("/")
  choose_file(tab, write_bundle(checked_small_project()))
  question = tab.texts(css("dialog")).join("")
  tab.click("Replace")
  tab.focus("Gauge Feed")
  for nudge in 0..200 {
    tab.press(if nudge % 2 == 0 { "right" } else { "left" })
  }

  var steps = 0
  while tab.is_enabled("Undo") {
    tab.press("ctrl+z")
    steps += 1
  }

  expect steps == 200 and saved_project(tab).name == "Test rig"
  expect question.contains("200 steps") and question.contains("export it first")
}
