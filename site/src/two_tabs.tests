// One project in two tabs, which may miss each other's saves.
import test_tabs { css, open_tab, role }
import ./helpers {
  last_toast, load_of, open_small_project, open_with, save_unheard, saved_project, switch_hidden,
}
import ./rules/fixtures { small_project }

with test_tabs

test "two tabs build on each other's changes, and neither can undo the other's" {
  first = open_small_project()
  second = open_tab("/")
  first.click("Slow Pressure to 500 ms")
  second.click("Slow Feed to 10 s")
  expect saved_project(first).screens[0].widgets.map(it => it.rate) == [:ms500, :s1, :s10]
  expect first.is_disabled("Undo") and load_of(first) == load_of(second)
}

test "a tab that has missed another's changes doesn't erase them" {
  tab = open_small_project()
  var newer = saved_project(tab)
  newer.screens[0].name = "Boiler house"
  save_unheard(tab, newer)
  tab.click("Add a screen")
  expect saved_project(tab).screens[0].name == "Boiler house"
}

// The screens change places, so an edit that was just carried over could land on the wrong one.
test "no kind of save is made over unseen changes, and the tab then catches up" {
  tab = open_small_project()
  for button in ["Slow Pressure to 500 ms", "Slow Feed to 10 s", "Undo", "Gauge Feed"] {
    tab.click(button)
  }

  var newer = saved_project(tab)
  newer.screens.reverse()
  save_unheard(tab, newer)
  tab.click(each("Undo", "Redo", "Delete", "Add Lamp", "100 ms"))
  expect saved_project(tab) == newer
  expect last_toast(tab).contains("Not changed. Another tab has changed the project.")
  expect tab.texts(css(".screen-name")) == ["Pumps", "Boiler"]
  expect tab.is_disabled("Undo") and tab.is_disabled("Redo")
  tab.click("Add a screen")
  expect saved_project(tab).screens[..2] == newer.screens and saved_project(tab).screens.size == 3
}

test "in a tab that has missed another's change, the Hidden switch goes back and then works" {
  var project = small_project()
  project.screens[0].widgets[2].is_hidden = true
  tab = open_with(project)
  project.name = "Rig B"
  save_unheard(tab, project)
  switch_hidden(tab, "Gauge Feed")
  expect tab.is_checked(role(:switch, "Hidden")) and saved_project(tab) == project
  switch_hidden(tab, "Gauge Feed")
  expect saved_project(tab).name == "Rig B"
    and saved_project(tab).screens == small_project().screens
}
