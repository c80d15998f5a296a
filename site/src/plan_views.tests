import test_tabs { css, open_tab }
import ./helpers { open_small_project, open_with }
import ./rules/fixtures { gauge, small_project, two_busy_screens, widget }
import ./rules/project { Alarm }

with test_tabs

test "the memory map draws each value, zone and request over its own words" {
  tab = open_small_project()
  expect tab.texts(css(".every")) == ["1 s", "250 ms", "2 s", "1 s"]

  // The second stretch begins at word 100, and a word is 12 pixels wide, less a margin.
  stretch = tab.bounding_boxes(css(".stretch"))[1]
  for (tip, first, words) in [
    ("100–101: Pressure", 0.0, 2.0),
    ("104–107 forbidden: Locked", 4.0, 4.0),
    ("Reads 100–102 every 250 ms", 0.0, 3.0),
    ("108: Feed", 8.0, 1.0),
  ] {
    box = tab.bounding_box(css("[data-tip='{tip}']"))
    expect (box.x - stretch.x, box.width) == (first * 12.0 + 1.0, words * 12.0 - 2.0)
  }
}

test "a word on the map selects its widget" {
  tab = open_small_project()
  tab.click(css("[data-tip='108: Feed']"))
  expect tab.value("Name") == "Feed" and tab.count(css(".word.chosen")) == 1
}

test "the traffic has every exchange of the first two seconds" {
  tab = open_small_project()
  tab.click("Reading plan")
  expect ["ms250", "s1", "s2"].map(rate => tab.count(css(".exchange[data-rate={rate}]")))
    == [8, 4, 1]
  wire = tab.bounding_box(css(".wire"))
  fifth = tab.bounding_boxes(css(".exchange[data-rate=ms250]"))[4]
  expect (fifth.x - wire.x).is_near(wire.width / 2.0, 0.5)
  expect fifth.width.is_near(wire.width * 20.886 / 2000.0, 0.5)
}

test "the table has each request's words, time, load and values" {
  tab = open_small_project()
  tab.click("Reading plan")
  expect tab.texts(css("tbody td")).chunks(6).map(cells => cells.join(" | ")) == [
    "0 | 1 | 1 s | 18.6 ms | 1.9% | Door open",
    "100–102 | 3 | 250 ms | 20.9 ms | 8.4% | Pressure, Burner",
    "108 | 1 | 2 s | 18.6 ms | 1.0% | Feed",
    "200 | 1 | 1 s | 18.6 ms | 1.9% | Pump: Fault",
  ]
}

test "a request that has to wait too long is marked" {
  var project = small_project()
  project.link.delay_ms = 58
  project.screens[0].widgets[0].rate = :ms100
  tab = open_with(project)
  tab.click("Reading plan")
  expect tab.texts(css(".meaning"))
    == ["There's time overall, but 1 request waits too long behind others."]
  expect tab.texts(css(".rate")) == ["1 s", "100 ms late", "2 s", "1 s"]
  expect tab.count(css(".exchange.late")) > 0
}

// The lamp has one turn before the alarms are overdue. From then on, one of the three always is.
test "the turns show overdue alarms going first, and a request that they shut out is marked" {
  var project = two_busy_screens()
  project.alarm_rate = :ms100
  project.alarms.push(Alarm { id: 41, message: "Hot", address: 900, bit: 0 })
  project.alarms.push(Alarm { id: 42, message: "Dry", address: 1300, bit: 0 })
  project.screens[0].widgets.push(widget(11, "Total", 300, :s10, gauge(:int16)))
  tab = open_with(project)
  tab.click("Reading plan")
  tab.click("List the turns")
  words = [100] + List.filled_by(17, i => 500 + i % 3 * 400)
  expect tab.texts(css(".listing li")) == words.map(word => "{word}, every 100 ms, late")
  expect tab.count(css(".exchange[data-tip^='100,']")) == 1 and tab.count(css(".exchange")) == 18
  expect tab.texts(css(".rate"))[..2] == ["100 ms late", "10 s late"]
}

test "the page says when requests were shortened to stay on time" {
  var project = small_project()
  project.controller.size_limit = 125
  project.link.speed = :b9600
  project.screens[0].widgets[0].rate = :ms100
  for i in 0..25 {
    project.screens[0].widgets.push(widget(100 + i, "Total", 500 + 4 * i, :s10, gauge(:float64)))
  }

  tab = open_with(project)
  tab.click("Reading plan")
  expect tab.has_text(css(".alert"), "Requests are kept to") and tab.is_visible("Fresh")
}

// Nothing on the map or the line takes the focus, so their tips only show under a pointer.
test "whatever a tip on the map or the line says can be read with the keyboard alone" {
  tab = open_small_project()
  tab.click("Open Pumps")
  tab.click("Reading plan")
  for button in ["List the words", "List the turns"] { tab.press_in(button, "enter") }
  lines = tab.texts(css(".listing li"))
  expect lines.has("203–204: Pump: Hours") and lines.has("200–202, every 500 ms")
}

test "the plan's page has no tip that's for a pointer only, on any of the sample's screens" {
  tab = open_tab("/")
  tab.click("Reading plan")
  for button in ["List the words", "List the turns"] { tab.press_in(button, "enter") }
  for screen in ["Filler", "Conveyors", "Pasteurizer"] {
    tab.click("Open {screen}")
    lines = tab.texts(css(".listing li"))
    listed = lines.map(line => ":not([data-tip='{line}'])").join("")
    expect tab.count(css("main [data-tip]:not(button){listed}")) == 0
    expect tab.count(css("main [data-tip]:not(button)")) == lines.size
  }
}
