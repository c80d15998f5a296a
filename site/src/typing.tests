// What's typed in a field is kept, however the person goes on from it.
import json
import test_tabs { BrowserTab, css, open_blank_tab }
import ./helpers { saved_project }
import ./rules/fixtures { small_project }

with test_tabs

fn open_on_a_tablet() -> BrowserTab {
  tab = open_blank_tab()
  tab.add_touch_screen()
  tab.store(:local, "project", json.encode(small_project()))
  tab.visit("/")
  tab
}

test "a tap on the next widget keeps the address that was typed for the last" {
  tab = open_on_a_tablet()
  tab.tap("Gauge Feed")
  tab.type("Address", "300")
  tab.tap("Gauge Pressure")
  expect saved_project(tab).screens[0].widgets.map(it => it.address) == [100, 102, 300]
  expect tab.value("Name") == "Pressure"
}

test "a duplicate that's made from a field has what was typed there" {
  tab = open_on_a_tablet()
  tab.click("Gauge Feed")
  tab.type("Unit", "l/h")
  tab.press("ctrl+d")
  expect tab.texts(css(".figure small")) == ["bar", "l/h", "l/h"]
}
