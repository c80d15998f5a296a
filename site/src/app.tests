import test_tabs { css, open_tab, role }
import ./helpers { enter, load_of, loads_in, open_small_project }

with test_tabs

test "the panel draws the open screen, and its buttons open the others" {
  tab = open_tab("/")
  expect tab.count(css(".widget")) == 12
  tab.click("Touch Pasteurizer")
  expect tab.texts(css(".widget .name")) == [
    "Heating zone", "Holding zone", "Cooling zone", "Hot water", "Steam pressure", "Energy used",
  ]
  expect tab.texts(css(".widget .bit")) == ["Running", "Tripped"]
}

// The figures are worked out in rules/estimate.tests.
test "the load, and each block's share of it, follow the open screen" {
  tab = open_small_project()
  expect load_of(tab) == "13.1%"
  expect tab.texts(css(".merging"))
    == ["5 values in 4 requests. Read one by one, they'd take 14.5%."]
  expect tab.texts(css(".share-name")) == ["Pressure", "Alarms", "Feed", "Burner"]
  expect tab.texts(css(".share-load")) == ["7.5%", "3.8%", "1.0%", "1.0%"]

  // This is 10 × 18,594 µs for the alarm, 20 × 20,886 for the motor and 19,740 for its hours.
  tab.click("Open Pumps")
  expect load_of(tab) == "6.3%"
  expect loads_in(tab) == ["13.1%", "6.3%"]
}

test "an overloaded screen says so, and its costliest block is listed first" {
  tab = open_tab("/")
  expect tab.is_visible("Fresh") and not tab.is_visible("Overloaded")
  tab.click("Open Conveyors")
  expect tab.is_visible("Overloaded") and tab.texts(css(".share-name"))[0] == "Infeed"
  tab.click("Show all 9")
  expect tab.count(css(".share")) == 9
}

test "a new screen reads nothing but the alarms" {
  tab = open_small_project()
  tab.click("Add a screen")
  enter(tab, "Screen name", "Service")
  expect tab.texts(css(".screen-name")) == ["Boiler", "Pumps", "Service"]
  expect tab.texts(css(".share-name")) == ["Alarms"] and load_of(tab) == "3.8%"
}

test "deleting a screen takes its motors' alarms out of every plan, and the last screen stays" {
  tab = open_small_project()
  tab.click("Open Pumps")
  tab.click("Delete this screen")
  expect loads_in(tab) == ["11.2%"] and tab.is_disabled("Delete this screen")
}

test "screens can be put in order, and the open one stays open" {
  tab = open_small_project()
  tab.focus(css(".screens li:first-child button:not(.screen)"))
  for key in ["space", "down", "space"] { tab.press(key) }
  expect loads_in(tab) == ["6.3%", "13.1%"] and load_of(tab) == "13.1%"
}

test "random clicking and typing never panics" {
  set_time_limit(180s)
  tab = open_small_project()
  tab.run_random_steps(150)
}

test "every page fits a phone" {
  set_time_limit(120s)
  tab = open_tab("/")
  tab.resize(390, 800)
  for section in ["Reading plan", "Tags", "Motor blocks", "Alarms", "Controller", "Panel"] {
    tab.click(role(:tab, section))
    expect not tab.overflows_horizontally(css("html"))
      and not tab.overflows_horizontally(css("main"))
  }
}
