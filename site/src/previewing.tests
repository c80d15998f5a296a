import test_tabs { BrowserTab, css, open_tab, role, wait }
import ./helpers { open_small_project, open_with, trip_or_clear }
import ./rules/fixtures { checked_small_project, plant_of, small_project, two_busy_screens, widget }
import ./rules/machine { Machine }
import ./rules/project { Lamp, Meter, Quantity }

with test_tabs

test "each widget shows what the machine held when its request was last answered" {
  values = checked_small_project().values
  machine = Machine(values)
  tab = open_small_project()
  tab.click("Preview")
  expect tab.texts(css(".figure")) == ["– – – bar", "– – – bar"]
  expect tab.texts(css(".banner")) == ["Reading the alarms…"]

  // Pressure was last answered at 1,270 ms, and Feed at 76 ms, behind the three faster requests.
  wait(1400ms)
  pressure = machine.read(values[1], 1270)
  expect tab.texts(css(".figure"))
    == ["{pressure.to_fixed(1)} bar", "{machine.read(values[3], 76).to_fixed(0)} bar"]
  swept = (tab.attribute(css(".running:first-child .swept"), "stroke-dasharray") else "").cut(' ').0
  expect (swept.to_float() else 0.0).is_near(pressure, 0.01)
}

test "a motor's fault comes through while another screen is open" {
  tab = open_small_project()
  tab.click("Preview")
  wait(200ms)
  trip_or_clear(tab, "Pump: Fault")
  expect tab.texts(css(".banner")) == ["No alarms"]
  wait(1s)
  expect tab.texts(css(".banner")) == ["Pump: Fault"]
  tab.click("Touch Pumps")
  expect tab.texts(css(".banner")) == ["Pump: Fault"]
  wait(200ms)
  expect tab.texts(css(".bit.on")) == ["Fault"] and tab.texts(css(".amount"))[0] == "0.0 rpm"
}

test "the preview runs the whole of a long plan" {
  tab = open_with(plant_of(24))
  tab.click("Preview")
  trip_or_clear(tab, "Motor 23: Fault")
  wait(2100ms)
  expect tab.texts(css(".banner")) == ["Motor 23: Fault"] and tab.count(css(".stale")) == 0
  amounts = tab.texts(css(".amount"))
  expect amounts.size == 24 and not amounts.any(amount => amount.contains("–"))
}

// Each answer takes 219 ms, so no alarm can be read every 100.
test "the banner doesn't say there are no alarms while it can't keep up with them" {
  var project = small_project()
  (project.link.delay_ms, project.alarm_rate) = (200, :ms100)
  tab = open_with(project)
  tab.click("Preview")
  wait(2s)
  expect tab.texts(css(".banner")) == ["Alarms are stale"]
}

// Each screen's plan starts afresh, and here it's left before the alarms get their turn.
test "an alarm that was answered once is read again, though the operator's touches hold it up" {
  set_time_limit(120s)
  var project = small_project()
  (project.link.delay_ms, project.alarm_rate) = (100, :s2)
  for edit screen in project.screens { screen.widgets[0].rate = :ms100 }
  tab = open_with(project)
  tab.click("Preview")
  wait(2500ms)
  expect not tab.is_visible("Reading the alarms…")
  trip_or_clear(tab, "Door open")
  for screen in ["Pumps", "Boiler", "Pumps", "Boiler", "Pumps"] {
    tab.click("Touch {screen}")
    wait(1s)
  }

  expect tab.texts(css(".banner")) == ["Door open"]
}

// The alarm is overdue at 4 s, and answered at 4,218.768 ms. The shortest stay is less than one
// tick of the preview's clock.
test "a tripped alarm comes through however often the operator changes screen" {
  set_time_limit(120s)
  stay_ms = each(1000, 50, 40)
  tab = open_with(two_busy_screens())
  tab.click("Preview")
  trip_or_clear(tab, "Door open")
  for touch in 0..4200 / stay_ms {
    wait(Duration.from_ms(stay_ms))
    tab.click(if touch % 2 == 0 { "Touch Pumps" } else { "Touch Boiler" })
  }

  wait(Duration.from_ms(4200 % stay_ms))
  expect tab.texts(css(".banner")) == ["Reading the alarms…"]
  wait(50ms)
  expect tab.texts(css(".banner")) == ["Door open"]
}

test "an overloaded screen goes stale, and recovers when its costliest blocks are slowed" {
  set_time_limit(120s)
  tab = open_tab("/")
  tab.click("Open Conveyors")
  tab.click("Preview")
  wait(3s)
  expect tab.count(css(".stale")) > 0
  tab.click("Slow Infeed to 250 ms")
  tab.click("Slow Belt tension to 250 ms")
  wait(3s)
  expect tab.count(css(".stale")) == 0 and tab.is_visible("Fresh")
}

test "the keys don't edit a running panel, and a tripped alarm can be deleted" {
  tab = open_small_project()
  tab.click("Gauge Feed")
  tab.click("Preview")
  tab.press("delete")
  expect tab.is_disabled("Undo")
  trip_or_clear(tab, "Door open")
  tab.click(role(:tab, "Alarms"))
  tab.click("Delete Door open")
  tab.click("Panel")
  wait(2s)
  expect tab.texts(css(".banner")) == ["No alarms"]
  tab.click("Stop")
  expect tab.count(css(".widget")) == 3
}

// Reads the number out of a style such as "rotate: 12.5deg".
fn styled_number(tab: BrowserTab, selector: Str) -> F64 {
  style = tab.attribute(css(selector), "style") else ""
  var digits = ""
  for letter in style.chars {
    if letter is '0'..='9' | '.' | '-' { digits.push_char(letter) }
  }

  digits.to_float() else panic("{style} has no number")
}

test "needles, tanks, bars, lamps and trends are drawn from their own values" {
  var project = small_project()
  quantity = Quantity { format: :float32, low: -100, high: 300 }
  project.screens[0].widgets = [
    widget(10, "Dial", 100, :s1, :meter(Meter { style: :gauge, quantity })),
    widget(11, "Vat", 110, :s1, :meter(Meter { style: :tank, quantity })),
    widget(12, "Chart", 120, :ms500, :meter(Meter { style: :trend, quantity })),
    widget(13, "Pump running", 200, :s1, :lamp(Lamp { bit: 0 })),
    widget(14, "Pump fault", 200, :s1, :lamp(Lamp { bit: 1 })),
  ]
  tab = open_with(project)
  tab.click("Preview")
  wait(1400ms)
  shown = tab.texts(css(".figure"))
    .map(text => (text.to_float() else panic("{text} is no number")) + 100.0)
  expect styled_number(tab, ".needle").is_near(shown[0] / 400.0 * 240.0 - 120.0, 0.1)
  expect styled_number(tab, ".liquid").is_near(shown[1] / 4.0, 0.1)
  points = (tab.attribute(css("polyline"), "points") else "").split(' ').list()
  expect points.size == 3
    and (points[2].cut(',').1?.to_float() else 0.0).is_near(100.0 - shown[2] / 4.0, 0.1)
  expect tab.count(css(".bulb.on")) == 1 and tab.count(css(".running:nth-child(4) .bulb.on")) == 1
  tab.click("Touch Pumps")
  wait(200ms)
  speed = tab.texts(css(".amount"))[0].cut(' ').0.to_float() else 0.0
  expect styled_number(tab, ".line:first-child .bar span").is_near(speed, 0.1)
}
