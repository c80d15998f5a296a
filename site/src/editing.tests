import json
import test_tabs { TabStorageArea, css, open_blank_tab, open_tab }
import ./helpers {
  enter, last_toast, load_of, loads_in, open_small_project, open_with, sample_loads, save_unheard,
  saved_project,
}
import ./rules/fixtures { earlier_export, small_project, widget }
import ./rules/link { Link }
import ./rules/memory { Controller }
import ./rules/project { Alarm, Lamp, Project, Screen }
import ./rules/sample { sample }

with test_tabs

test "a new rate changes the load, lasts through a reload, and can be undone and redone" {
  tab = open_small_project()
  tab.click("Gauge Pressure")
  tab.click("1 s")
  expect load_of(tab) == "6.8%"
  tab.click("Undo")
  expect load_of(tab) == "13.1%" and tab.is_disabled("Undo")
  tab.click("Redo")
  tab.reload()
  expect load_of(tab) == "6.8%"
}

test "an address that's forbidden, or that splits a value, is refused with the reason" {
  tab = open_small_project()
  tab.click("Lamp Burner")
  enter(tab, "Address", "105")
  expect last_toast(tab).contains("“Burner” at 105 would be in the forbidden range 104–107.")
  enter(tab, "Address", "202")
  expect last_toast(tab).contains("“Burner” at 202 would split “Pump: Speed” at 201–202.")
  expect tab.value("Address") == "102" and tab.is_disabled("Undo")
  enter(tab, "Address", "103")
  expect saved_project(tab).screens[0].widgets[1].address == 103
}

test "a blank name and an upside-down range are refused" {
  tab = open_small_project()
  tab.click("Gauge Feed")
  enter(tab, "Name", "  ")
  enter(tab, "Minimum", "100")
  expect tab.value("Name") == "Feed" and tab.value("Minimum") == "0"
  enter(tab, "Minimum", "-40")
  expect tab.texts(css(".selected .ends .digits")) == ["-40", "100"]
}

test "an entry that's left unfinished goes to its own widget, and not to the next one" {
  tab = open_small_project()
  tab.click("Gauge Feed")
  tab.type("Name", "Feed water")
  tab.click("Gauge Pressure")
  expect saved_project(tab).screens[0].widgets.map(it => it.name)
    == ["Pressure", "Burner", "Feed water"]
  expect tab.value("Name") == "Pressure"
}

test "slowing a costly block saves what was promised" {
  tab = open_small_project()
  expect tab.texts(css(".cost")) == ["7.5%", "1.0%", "1.0%"]
  expect tab.texts(css(".relief"))[0] == "Slow to 500 ms and save 4.2%"
  tab.click("Slow Pressure to 500 ms")
  expect load_of(tab) == "8.9%"
}

// This is README.md's example.
test "following two offers makes the sample's overloaded screen fresh" {
  tab = open_tab("/")
  tab.click("Open Conveyors")
  expect load_of(tab) == "114.8%" and tab.texts(css(".headline .badge")) == ["Overloaded"]
  for (widget, offer, load, verdict) in [
    ("Infeed", "Slow to 250 ms and save 28.1%", "86.7%", "Tight"),
    ("Belt tension", "Slow to 250 ms and save 17.7%", "69.1%", "Fresh"),
  ] {
    link = css("[aria-label='Slow {widget} to 250 ms']")
    expect tab.texts(link) == [offer]
    tab.click(link)
    expect load_of(tab) == load and tab.texts(css(".headline .badge")) == [verdict]
  }
}

test "a lamp's color lasts through a reload, and changes no load" {
  tab = open_tab("/")
  tab.click("Lamp Rinser")
  tab.type("Color", "Red")
  tab.reload()
  expect tab.attribute(css("[aria-label='Lamp Rinser'] .bulb"), "data-color") == "red"
  expect loads_in(tab) == sample_loads
}

test "undo opens the screen that it changes" {
  tab = open_small_project()
  tab.click("Slow Pressure to 500 ms")
  tab.click("Open Pumps")
  tab.click("Undo")
  expect load_of(tab) == "13.1%"
}

test "moving a motor changes the other screens' plans, and Undo changes them back" {
  set_time_limit(120s)
  tab = open_tab("/")
  tab.focus("Motor Capper")
  enter(tab, "Base address", "300")
  moved = loads_in(tab)
  tab.click("List the words")
  for screen in ["Conveyors", "Pasteurizer"] {
    tab.click("Touch {screen}")
    expect tab.texts(css(".listing li")).has("Reads 300 every 1 s")
  }

  tab.click("Undo")
  expect loads_in(tab) == sample_loads
  tab.click("Redo")
  expect loads_in(tab) == moved
  tab.reload()
  expect loads_in(tab) == moved and moved[2] != "41.6%"
}

// test/edit_speed.py times these edits.
test "an edit to one of 100 screens changes its load alone" {
  set_time_limit(180s)
  tab = open_with(Project {
    name: "Large plant",
    controller: Controller { size_limit: 125 },
    link: Link { speed: :b9600, delay_ms: 10 },
    alarm_rate: :s10,
    alarms: List.filled_by(500, i => Alarm { id: 1000 + i, message: "A", address: 4 * i, bit: 0 }),
    screens: List.filled_by(100, i => Screen {
      id: 1 + i,
      name: "S{i}",
      widgets: [widget(200 + i, "L", 3500 + i, :ms100, :lamp(Lamp { bit: 0 }))],
    }),
  })

  tab.focus("Lamp L")
  enter(tab, "Name", "Burner")
  expect load_of(tab) == "88.2%" and tab.texts(css(".share-name")) == ["Alarms", "Burner"]
  tab.click("1 s")
  loads = loads_in(tab)
  expect loads[0] == load_of(tab) and loads.count(load => load == "88.2%") == 99
  tab.click("Undo")
  expect load_of(tab) == "88.2%" and loads[0] != "88.2%"
}

test "two tabs build on each other's changes, and neither can undo the other's" {
  first = open_small_project()
  second = open_tab("/")
  first.click("Slow Pressure to 500 ms")
  second.click("Slow Feed to 10 s")
  expect saved_project(first).screens[0].widgets.map(it => it.rate) == [:ms500, :s1, :s10]
  expect first.is_disabled("Undo") and load_of(first) == load_of(second)
}

test "a tab that has missed another's changes doesn't erase them" {
  tab = open_small_project()
  var newer = saved_project(tab)
  newer.screens[0].name = "Boiler house"
  save_unheard(tab, newer)
  tab.click("Add a screen")
  expect saved_project(tab).screens[0].name == "Boiler house"
}

// The screens change places, so an edit that was just carried over could land on the wrong one.
test "no kind of save is made over unseen changes, and the tab then catches up" {
  tab = open_small_project()
  for button in ["Slow Pressure to 500 ms", "Slow Feed to 10 s", "Undo", "Gauge Feed"] {
    tab.click(button)
  }

  var newer = saved_project(tab)
  newer.screens.reverse()
  save_unheard(tab, newer)
  tab.click(each("Undo", "Redo", "Delete", "Add Lamp", "100 ms"))
  expect saved_project(tab) == newer
  expect last_toast(tab).contains("Not changed. Another tab has changed the project.")
  expect tab.texts(css(".screen-name")) == ["Pumps", "Boiler"]
  expect tab.is_disabled("Undo") and tab.is_disabled("Redo")
  tab.click("Add a screen")
  expect saved_project(tab).screens[..2] == newer.screens and saved_project(tab).screens.size == 3
}

// A test can't kill its browser, so this checks for the one area that Stet brings back afterward.
test "a change is saved where it outlasts a crash" {
  tab = open_tab("/")
  enter(tab, "Project name", "Line 4")
  expect (tab.stored(:unsent, "project") else "").contains("Line 4")
}

test "a project that an earlier version saved is opened, and edits carry on from it" {
  tab = open_blank_tab()
  tab.store(:local, "project", json.encode(small_project()))
  tab.visit("/")
  tab.click("Slow Pressure to 500 ms")
  tab.reload()
  expect load_of(tab) == "8.9%" and tab.stored(:local, "project") == json.encode(small_project())
}

test "a project that was saved before tags and decimals opens as it was" {
  tab = open_tab("/")
  layout = json.parse(earlier_export).at("layout").json()
  tab.store(:unsent, "project", layout.replace("Bottling line 3", "Line 2"))
  tab.reload()
  expect tab.value("Project name") == "Line 2"
  enter(tab, "Project name", "Bottling line 3")
  expect saved_project(tab) == sample().project
}

test "an unreadable project gets a warning and is kept, whichever version saved it" {
  area = each(TabStorageArea.local, TabStorageArea.unsent)
  tab = open_tab("/")
  tab.store(area, "project", "damaged")
  tab.reload()
  expect tab.is_visible("The saved project couldn't be read, so this is the sample.")
  tab.click("Add a screen")
  expect not tab.is_visible("The saved project couldn't be read, so this is the sample.")
  expect tab.stored_keys(area).any(key => tab.stored(area, key) == "damaged")
}

test "an unreadable project is downloaded exactly as it was stored, and nothing changes" {
  area = each(TabStorageArea.local, TabStorageArea.unsent)
  text = each(
    `{"name": "Füller 2", "screens": [`,
    "\u{feff} two\r\nlines\n",
    "",
    json.encode(Project { ..small_project(), screens: [] }),
  )
  tab = open_tab("/")
  expect not tab.is_visible("Download the saved text")
  tab.store(:local, "project", "an earlier version's")
  tab.store(area, "project", text)
  tab.reload()
  keys = tab.stored_keys(:unsent)
  tab.click("Download the saved text")
  expect tab.downloads().map(file => file.text()) == [text]
  expect tab.stored(area, "project") == text and tab.stored_keys(:unsent) == keys
  tab.reload()
  expect tab.is_visible("The saved project couldn't be read, so this is the sample.")
  expect tab.texts(css(".screen-name")) == ["Filler", "Conveyors", "Pasteurizer"]
}

test "the download is still the unreadable text after a save that the tab has missed" {
  tab = open_tab("/")
  tab.store(:unsent, "project", "damaged")
  tab.reload()
  save_unheard(tab, small_project())
  tab.store(:unsent, "project.unread", "damaged", is_heard: false)
  tab.click("Download the saved text")
  tab.store(:unsent, "project.unread", none, is_heard: false)
  tab.click("Download the saved text")
  expect tab.downloads().map(file => file.text()) == ["damaged"]
  expect last_toast(tab).contains("The saved text is no longer in this browser.")
}

test "editing goes on when the browser's storage is full" {
  tab = open_small_project()
  tab.set_storage_full(true)
  tab.click("Slow Pressure to 500 ms")
  expect load_of(tab) == "8.9%"
  tab.click("Add a screen")
  tab.click("Undo")
  expect load_of(tab) == "8.9%" and tab.count(css(".screen-name")) == 2
  tab.set_storage_full(false)
  tab.click("Slow Feed to 10 s")
  expect saved_project(tab).screens[0].widgets.map(it => it.rate) == [:ms500, :s1, :s10]
}
