import test_tabs { BrowserTab, css, open_tab, wait }

with test_tabs

fn trip_or_clear(tab: BrowserTab, alarm: Str) {
  tab.click("Trip an alarm")
  tab.click(alarm)
  tab.press("escape")
  wait(2s)
}

fn banner_of(tab: BrowserTab) -> List<Text> {
  tab.texts(css(".banner"))[0].split_text(" · ").map(it => Text(it))
}

test "the banner counts the alarms, and names the newest first" {
  set_time_limit(120s)
  (stop, door, air) = ("Emergency stop pressed", "Guard door open", "Air pressure low")
  (infeed, pump) = ("Infeed: Fault", "Spray pump: Tripped")
  tab = open_tab("/")
  tab.click("Preview")
  trip_or_clear(tab, stop)
  expect banner_of(tab) == [stop]
  for alarm in [door, air, infeed, pump] { trip_or_clear(tab, alarm) }
  expect banner_of(tab) == ["5 alarms", pump, infeed, air, door, stop]

  tab.click("Touch Pasteurizer")
  expect banner_of(tab) == ["5 alarms", pump, infeed, air, door, stop]
  trip_or_clear(tab, door)
  expect banner_of(tab) == ["4 alarms", pump, infeed, air, stop]
  trip_or_clear(tab, door)
  expect banner_of(tab) == ["5 alarms", door, pump, infeed, air, stop]
}
