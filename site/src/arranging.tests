import test_tabs { BrowserTab, css, open_tab }
import ./helpers { last_toast, load_of, open_small_project, open_with, saved_project, saved_widget }
import ./rules/fixtures { small_project }

with test_tabs

fn frame_of(tab: BrowserTab, name: Str) -> (Int, Int, Int, Int) {
  widget = saved_widget(tab, name)
  (widget.frame.x, widget.frame.y, widget.frame.width, widget.frame.height)
}

test "each new part gets a free place, free words and a name of its own" {
  tab = open_small_project()
  tab.click("Add Gauge")
  expect frame_of(tab, "Gauge 1") == (30, 0, 12, 10) and tab.value("Address") == "109"
  tab.click("Add Gauge")
  expect frame_of(tab, "Gauge 2") == (0, 10, 12, 10) and tab.value("Address") == "111"
  tab.click("Add Motor")
  tab.click("Drive")
  expect tab.value("Name") == "Motor 1" and tab.value("Base address") == "113"
}

test "parts can still be added to a project that has the largest id" {
  var project = small_project()
  project.alarms[0].id = 999_999_999
  tab = open_with(project)
  tab.click("Add Lamp")
  expect last_toast(tab) == "" and tab.count(css(".widget")) == 4
}

test "a part that has no room lies on top, and the page says so" {
  tab = open_tab("/")
  tab.click("Add Trend")
  expect last_toast(tab).contains("There was no room for “Trend 1”")
}

test "a duplicate keeps the settings, but reads other words" {
  tab = open_small_project()
  tab.click("Gauge Pressure")
  tab.press("ctrl+d")
  widgets = saved_project(tab).screens[0].widgets
  expect widgets[3].content == widgets[0].content and widgets[3].rate == :ms250
  expect widgets[3].address == 109
}

test "the keys move, resize and delete the selected widget, but not while typing" {
  tab = open_small_project()
  tab.click("Gauge Pressure")
  for key in ["left", "down", "down", "shift+right"] { tab.press(key) }
  expect frame_of(tab, "Pressure") == (0, 2, 11, 10)
  tab.press_in("Name", "delete")
  expect tab.count(css(".widget")) == 3
  tab.press_in("Gauge Pressure", "delete")
  tab.press("delete")
  expect tab.count(css(".widget")) == 2 and load_of(tab) == "6.6%"
  tab.press("ctrl+z")
  expect load_of(tab) == "13.1%"
}

test "a widget on a screen that was left can't be deleted unseen" {
  tab = open_small_project()
  tab.click("Gauge Pressure")
  tab.click("Open Pumps")
  tab.press("delete")
  expect tab.is_disabled("Undo")
}

// Moves the pointer to a corner of the screen's grid.
fn point_at_cell(tab: BrowserTab, column: F64, row: F64) {
  cell = tab.bounding_box(css("#field")).width / 48.0
  tab.point_at(css("#field"), column * cell, row * cell)
}

fn hold(tab: BrowserTab, from: (F64, F64), to: (F64, F64)) {
  point_at_cell(tab, from.0, from.1)
  tab.pointer_down()
  point_at_cell(tab, (from.0 + to.0) / 2.0, (from.1 + to.1) / 2.0)
  point_at_cell(tab, to.0, to.1)
}

test "a drag moves or resizes a widget in one step" {
  tab = open_small_project()
  hold(tab, (5.0, 5.0), (12.0, 17.0))
  tab.pointer_up()
  expect frame_of(tab, "Pressure") == (7, 12, 10, 10)
  hold(tab, (16.6, 21.6), (20.6, 19.6))
  tab.pointer_up()
  expect frame_of(tab, "Pressure") == (7, 12, 14, 8)
  tab.click("Undo")
  expect frame_of(tab, "Pressure") == (7, 12, 10, 10)
}

test "Escape takes a drag back, and other keys wait for it to end" {
  tab = open_small_project()
  hold(tab, (5.0, 5.0), (12.0, 17.0))
  tab.press("delete")
  tab.press("escape")
  tab.pointer_up()
  expect frame_of(tab, "Pressure") == (0, 0, 10, 10) and tab.is_disabled("Undo")
}

test "a part that's dragged from the palette lands under the pointer, or nowhere if it misses" {
  tab = open_small_project()
  tab.hover("Add Lamp")
  tab.pointer_down()
  point_at_cell(tab, 30.0, 20.0)
  tab.pointer_up()
  expect frame_of(tab, "Lamp 1") == (26, 18, 8, 4)
  tab.hover("Add Lamp")
  tab.pointer_down()
  point_at_cell(tab, 30.0, 20.0)
  tab.hover(css(".load"))
  tab.pointer_up()
  expect tab.count(css(".widget")) == 4
}

test "arrows that are meant for the tabs, a menu or the list of screens don't move the widget" {
  tab = open_small_project()
  tab.click("Gauge Feed")
  tab.press_in("Panel", "right")
  tab.press("left")
  tab.click("Add Motor")
  tab.press("down")
  tab.press("escape")
  tab.focus(css(".screens li:first-child button:not(.screen)"))
  for key in ["space", "down", "escape"] { tab.press(key) }
  expect tab.value("Name") == "Feed" and tab.is_disabled("Undo")
}

test "Backspace deletes too, and Enter goes to the widget's name" {
  tab = open_small_project()
  tab.press_in("Gauge Feed", "enter")
  expect tab.is_focused("Name") and tab.value("Name") == "Feed"
  tab.press_in("Gauge Feed", "backspace")
  expect tab.count(css(".widget")) == 2
}
