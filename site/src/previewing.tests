import test_tabs { css, open_tab, role, wait }
import ./helpers { open_small_project }
import ./rules/fixtures { checked_small_project }
import ./rules/machine { Machine }

with test_tabs

test "each widget shows what the machine held when its request was last answered" {
  values = checked_small_project().values
  machine = Machine(values)
  tab = open_small_project()
  tab.click("Preview")
  expect tab.texts(css(".figure")) == ["– – – bar", "– – – bar"]
  expect tab.texts(css(".banner")) == ["Reading the alarms…"]

  // Pressure was last answered at 1,270 ms, and Feed at 76 ms, behind the three faster requests.
  wait(1400ms)
  pressure = machine.read(values[1], 1270)
  expect tab.texts(css(".figure"))
    == ["{pressure.to_fixed(1)} bar", "{machine.read(values[3], 76).to_fixed(0)} bar"]
  swept = (tab.attribute(css(".running:first-child .swept"), "stroke-dasharray") else "").cut(' ').0
  expect (swept.to_float() else 0.0).is_near(pressure, 0.01)
}

test "a motor's fault comes through while another screen is open" {
  tab = open_small_project()
  tab.click("Preview")
  wait(200ms)
  tab.click("Trip an alarm")
  tab.click("Pump: Fault")
  expect tab.texts(css(".banner")) == ["No alarms"]
  wait(1s)
  expect tab.texts(css(".banner")) == ["Pump: Fault"]
  tab.press("escape")
  tab.click("Touch Pumps")
  expect tab.texts(css(".banner")) == ["Pump: Fault"]
  wait(200ms)
  expect tab.texts(css(".bit.on")) == ["Fault"] and tab.texts(css(".amount"))[0] == "0.0 rpm"
}

test "an overloaded screen goes stale, and recovers when its costliest blocks are slowed" {
  set_time_limit(120s)
  tab = open_tab("/")
  tab.click("Open Conveyors")
  tab.click("Preview")
  wait(3s)
  expect tab.count(css(".stale")) > 0
  tab.click("Slow Infeed to 250 ms")
  tab.click("Slow Belt tension to 250 ms")
  wait(3s)
  expect tab.count(css(".stale")) == 0 and tab.is_visible("Fresh")
}

test "the keys don't edit a running panel, and a tripped alarm can be deleted" {
  tab = open_small_project()
  tab.click("Gauge Feed")
  tab.click("Preview")
  tab.press("delete")
  expect tab.is_disabled("Undo")
  tab.click("Trip an alarm")
  tab.click("Door open")
  tab.press("escape")
  tab.click(role(:tab, "Alarms"))
  tab.click("Delete Door open")
  tab.click("Panel")
  wait(2s)
  expect tab.texts(css(".banner")) == ["No alarms"]
  tab.click("Stop")
  expect tab.count(css(".widget")) == 3
}
