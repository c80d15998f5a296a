import test_tabs { BrowserTab, css, open_tab, wait }
import ./helpers { open_with, trip_or_clear }
import ./rules/fixtures { small_project }
import ./rules/project { Alarm }

with test_tabs

fn switch_and_wait(tab: BrowserTab, alarm: Str) {
  trip_or_clear(tab, alarm)
  wait(2s)
}

fn banner_of(tab: BrowserTab) -> List<Text> {
  tab.texts(css(".banner"))[0].split_text(" · ").map(it => Text(it))
}

test "the banner counts the alarms, and names the newest first" {
  set_time_limit(120s)
  (stop, door, air) = ("Emergency stop pressed", "Guard door open", "Air pressure low")
  (infeed, pump) = ("Infeed: Fault", "Spray pump: Tripped")
  tab = open_tab("/")
  tab.click("Preview")
  switch_and_wait(tab, stop)
  expect banner_of(tab) == [stop]
  for alarm in [door, air, infeed, pump] { switch_and_wait(tab, alarm) }
  expect banner_of(tab) == ["5 alarms", pump, infeed, air, door, stop]

  tab.click("Touch Pasteurizer")
  expect banner_of(tab) == ["5 alarms", pump, infeed, air, door, stop]
  switch_and_wait(tab, door)
  expect banner_of(tab) == ["4 alarms", pump, infeed, air, stop]
  switch_and_wait(tab, door)
  expect banner_of(tab) == ["5 alarms", door, pump, infeed, air, stop]
}

// They share a bit, so one switch trips them all.
test "the count is in view however many alarms there are, and however long the names" {
  set_time_limit(120s)
  (count, heading) = each((2, "2 alarms"), (17, "17 alarms"), (1000, "1,000 alarms"))
  var project = small_project()
  project.alarms =
    List.filled_by(count, i => Alarm { id: 100 + i, message: "W".repeat(80), address: 0, bit: 0 })
  project.alarms[0].message = "First"
  project.screens.truncate(1)
  (project.screens[0].name, project.screens[0].widgets) = ("W".repeat(80), [])
  tab = open_with(project)
  tab.click("Preview")
  trip_or_clear(tab, "First")
  wait(50ms)
  banner = banner_of(tab)
  expect banner[..2] == [heading, "First"] and banner.size == count + 1
  for width in [1400, 390] {
    tab.resize(width, 800)
    (shown, display) = (tab.bounding_box(css(".banner .count")), tab.bounding_box(css(".display")))
    line = tab.bounding_box(css(".banner > span"))
    expect display.x < line.x and line.x + line.width < display.x + display.width

    // Only the line's end is cut, and there's room for the newest name before that.
    expect shown.x == line.x and shown.width < line.width / 2.0
  }
}
