// Edits to a widget, and what they do to the loads.
import test_tabs { css, open_tab, wait }
import ./helpers {
  enter, exported_plans, last_toast, load_of, loads_in, open_small_project, open_with, sample_loads,
  saved_project,
}
import ./rules/fixtures { widget }
import ./rules/link { Link }
import ./rules/memory { Controller }
import ./rules/project { Alarm, Lamp, Project, Screen }

with test_tabs

test "an address that's forbidden, or that splits a value, is refused with the reason" {
  tab = open_small_project()
  tab.click("Lamp Burner")
  enter(tab, "Address", "105")
  expect last_toast(tab).contains("“Burner” at 105 would be in the forbidden range 104–107.")
  enter(tab, "Address", "202")
  expect last_toast(tab).contains("“Burner” at 202 would split “Pump: Speed” at 201–202.")
  expect tab.value("Address") == "102" and tab.is_disabled("Undo")
  enter(tab, "Address", "103")
  expect saved_project(tab).screens[0].widgets[1].address == 103
}

test "slowing a costly block saves what was promised" {
  tab = open_small_project()
  expect tab.texts(css(".cost")) == ["7.5%", "1.0%", "1.0%"]
  expect tab.texts(css(".relief"))[0] == "Slow to 500 ms and save 4.2%"
  tab.click("Slow Pressure to 500 ms")
  expect load_of(tab) == "8.9%"
}

// This is README.md's example.
test "following two offers makes the sample's overloaded screen fresh" {
  set_time_limit(120s)
  tab = open_tab("/")
  tab.click("Open Conveyors")
  expect load_of(tab) == "114.8%" and tab.texts(css(".headline .badge")) == ["Overloaded"]
  tab.click("Preview")
  wait(3s)
  expect tab.count(css(".stale")) > 0
  for (widget, offer, load, verdict) in [
    ("Infeed", "Slow to 250 ms and save 28.1%", "86.7%", "Tight"),
    ("Belt tension", "Slow to 250 ms and save 17.7%", "69.1%", "Fresh"),
  ] {
    link = css("[aria-label='Slow {widget} to 250 ms']")
    expect tab.texts(link) == [offer]
    tab.click(link)
    expect load_of(tab) == load and tab.texts(css(".headline .badge")) == [verdict]
  }

  wait(3s)
  expect tab.count(css(".stale")) == 0
  expect exported_plans(tab).map(it => it.load) == ["46.7%", "69.1%", "41.6%"]
  expect tab.downloads()[0].name == "bottling-line-3.json"
}

test "a lamp's color lasts through a reload, and changes no load" {
  tab = open_tab("/")
  tab.click("Lamp Rinser")
  tab.type("Color", "Red")
  tab.reload()
  expect tab.attribute(css("[aria-label='Lamp Rinser'] .bulb"), "data-color") == "red"
  expect loads_in(tab) == sample_loads
}

// test/edit_speed.py times these edits.
test "an edit to one of 100 screens changes its load alone" {
  set_time_limit(180s)
  tab = open_with(Project {
    name: "Large plant",
    controller: Controller { size_limit: 125 },
    link: Link { speed: :b9600, delay_ms: 10 },
    alarm_rate: :s10,
    alarms: List.filled_by(500, i => Alarm { id: 1000 + i, message: "A", address: 4 * i, bit: 0 }),
    screens: List.filled_by(100, i => Screen {
      id: 1 + i,
      name: "S{i}",
      widgets: [widget(200 + i, "L", 3500 + i, :ms100, :lamp(Lamp { bit: 0 }))],
    }),
  })

  tab.focus("Lamp L")
  enter(tab, "Name", "Burner")
  expect load_of(tab) == "88.2%" and tab.texts(css(".share-name")) == ["Alarms", "Burner"]
  tab.click("1 s")
  loads = loads_in(tab)
  expect loads[0] == load_of(tab) and loads.count(load => load == "88.2%") == 99
  tab.click("Undo")
  expect load_of(tab) == "88.2%" and loads[0] != "88.2%"
}
