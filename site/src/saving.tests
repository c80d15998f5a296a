// The project in the browser's storage, which may be old, damaged or full.
import json
import test_tabs { TabStorageArea, css, open_blank_tab, open_tab }
import ./helpers {
  enter, last_toast, load_of, open_small_project, open_with, save_unheard, saved_project,
}
import ./rules/fixtures { earlier_export, small_project }
import ./rules/project { Project }
import ./rules/sample { sample }

with test_tabs

// A test can't kill its browser, so this checks for the one area that Stet brings back afterward.
test "a change is saved where it outlasts a crash" {
  tab = open_tab("/")
  enter(tab, "Project name", "Line 4")
  expect (tab.stored(:unsent, "project") else "").contains("Line 4")
}

test "a project that an earlier version saved is opened, and edits carry on from it" {
  tab = open_blank_tab()
  tab.store(:local, "project", json.encode(small_project()))
  tab.visit("/")
  tab.click("Slow Pressure to 500 ms")
  tab.reload()
  expect load_of(tab) == "8.9%" and tab.stored(:local, "project") == json.encode(small_project())
}

test "a project that was saved before tags and decimals opens as it was" {
  tab = open_tab("/")
  layout = json.parse(earlier_export).at("layout").json()
  tab.store(:unsent, "project", layout.replace("Bottling line 3", "Line 2"))
  tab.reload()
  expect tab.value("Project name") == "Line 2"
  enter(tab, "Project name", "Bottling line 3")
  expect saved_project(tab) == sample().project
}

test "a saved project that breaks a rule isn't opened" {
  var broken = small_project()
  broken.alarms[0].address = 104
  tab = open_with(broken)
  expect tab.texts(css(".screen-name")) == ["Filler", "Conveyors", "Pasteurizer"]
  expect tab.is_visible("The saved project couldn't be read, so this is the sample.")
}

test "an unreadable project gets a warning and is kept, whichever version saved it" {
  area = each(TabStorageArea.local, TabStorageArea.unsent)
  tab = open_tab("/")
  tab.store(area, "project", "damaged")
  tab.reload()
  expect tab.is_visible("The saved project couldn't be read, so this is the sample.")
  tab.click("Add a screen")
  expect not tab.is_visible("The saved project couldn't be read, so this is the sample.")
  expect tab.stored_keys(area).any(key => tab.stored(area, key) == "damaged")
}

test "an unreadable project is downloaded exactly as it was stored, and nothing changes" {
  area = each(TabStorageArea.local, TabStorageArea.unsent)
  text = each(
    `{"name": "Füller 2", "screens": [`,
    "\u{feff} two\r\nlines\n",
    "",
    json.encode(Project { ..small_project(), screens: [] }),
  )
  tab = open_tab("/")
  expect not tab.is_visible("Download the saved text")
  tab.store(:local, "project", "an earlier version's")
  tab.store(area, "project", text)
  tab.reload()
  keys = tab.stored_keys(:unsent)
  tab.click("Download the saved text")
  expect tab.downloads().map(file => file.text()) == [text]
  expect tab.stored(area, "project") == text and tab.stored_keys(:unsent) == keys
  tab.reload()
  expect tab.is_visible("The saved project couldn't be read, so this is the sample.")
  expect tab.texts(css(".screen-name")) == ["Filler", "Conveyors", "Pasteurizer"]
}

test "the download is still the unreadable text after a save that the tab has missed" {
  tab = open_tab("/")
  tab.store(:unsent, "project", "damaged")
  tab.reload()
  save_unheard(tab, small_project())
  tab.store(:unsent, "project.unread", "damaged", is_heard: false)
  tab.click("Download the saved text")
  tab.store(:unsent, "project.unread", none, is_heard: false)
  tab.click("Download the saved text")
  expect tab.downloads().map(file => file.text()) == ["damaged"]
  expect last_toast(tab).contains("The saved text is no longer in this browser.")
}

test "editing goes on when the browser's storage is full" {
  tab = open_small_project()
  tab.set_storage_full(true)
  tab.click("Slow Pressure to 500 ms")
  expect load_of(tab) == "8.9%"
  tab.click("Add a screen")
  tab.click("Undo")
  expect load_of(tab) == "8.9%" and tab.count(css(".screen-name")) == 2
  tab.set_storage_full(false)
  tab.click("Slow Feed to 10 s")
  expect saved_project(tab).screens[0].widgets.map(it => it.rate) == [:ms500, :s1, :s10]
}
