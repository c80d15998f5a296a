// Hidden widgets.
import json
import test_tabs { BrowserTab, css, open_tab, role, wait }
import ./helpers {
  choose_file, enter, exported, exported_plans, forbid, last_toast, load_of, loads_in,
  open_small_project, open_tags, saved_project, switch_hidden, trip_or_clear,
}
import ./rules/bundle { PlannedRequest }
import ./rules/sample { sample }

with test_tabs

fn open_hiding(screen: Str, widgets: [Str]) -> BrowserTab {
  tab = open_tab("/")
  tab.click("Open {screen}")
  for widget in widgets { switch_hidden(tab, widget) }
  tab
}

// The exported requests of one screen that have any of these words.
fn requests_with(tab: BrowserTab, screen_index: Size, words: [Int]) -> List<PlannedRequest> {
  exported_plans(tab)[screen_index].requests
    .filter(it => words.any(word => it.first_word <= word < it.first_word + it.words))
}

fn reads_of(tab: BrowserTab, screen_index: Size, words: [Int]) -> List<Text> {
  requests_with(tab, screen_index, words)
    .map(it => "{it.first_word}–{it.first_word + it.words - 1} every {it.every_ms}")
}

// What a hidden widget costs.

test "hiding two widgets makes Conveyors fresh, and each is one step to undo" {
  tab = open_hiding("Conveyors", ["Lamp Bottles at infeed"])
  expect requests_with(tab, 1, [121]).map(it => (it.every_ms, it.serves.join(", ")))
    == [(1000, "Table nearly full")]
  expect load_of(tab) == "106.7%"
  switch_hidden(tab, "Gauge Belt tension")
  expect reads_of(tab, 1, [140, 141]).is_empty()
  expect loads_in(tab) == ["46.7%", "77.2%", "41.6%"] and tab.is_visible("Fresh")
  tab.click("Show all 7")
  expect not tab.texts(css(".share-name")).any(it => it is "Bottles at infeed" | "Belt tension")
  tab.click("Undo")
  expect load_of(tab) == "106.7%" and not tab.is_checked(role(:switch, "Hidden"))
  tab.click("Undo")
  expect load_of(tab) == "114.8%" and tab.is_disabled("Undo")
}

test "a word whose lamps are all hidden is read only for another screen's" {
  tab = open_hiding("Conveyors", ["Lamp Bottles at infeed", "Lamp Table nearly full"])
  expect reads_of(tab, 1, [121]).is_empty() and load_of(tab) == "104.0%"
  expect reads_of(tab, 0, [121]) == ["120–121 every 1000"]
}

test "a hidden motor's fault still reaches the banner, whichever screen is open" {
  tab = open_small_project()
  tab.click("Open Pumps")
  switch_hidden(tab, "Motor Pump")
  expect tab.is_visible("Its alarms are still read, on every screen.")
  expect loads_in(tab) == ["13.1%", "3.8%"]
  tab.click(each("Open Pumps", "Open Boiler"))
  tab.click("Preview")
  trip_or_clear(tab, "Pump: Fault")
  wait(1s)
  expect tab.texts(css(".banner")) == ["Pump: Fault"] and tab.count(css(".motor-name")) == 0
}

// How it's drawn.

test "a hidden gauge is left out of the preview, marked in the editor, and comes back as it was" {
  tab = open_tab("/")
  untouched = exported(tab)
  expect reads_of(tab, 0, [104]) == ["100–113 every 2000", "102–107 every 250"]
  switch_hidden(tab, "Gauge Fill pressure")
  expect reads_of(tab, 0, [104]) == ["100–113 every 2000", "104–107 every 250"]
  expect load_of(tab) == "44.8%"
  tab.click("Preview")
  wait(1s)
  expect tab.count(css("#field > *")) == 11 and tab.count(css("#field .face")) == 11
  expect not tab.has_text(css("#field"), "Fill pressure") and tab.count(css(".stale")) == 0
  tab.click("Stop")
  expect tab.texts(css(".dimmed .name")) == ["Fill pressure"]
  expect tab.texts(css(".dimmed .figure")) == ["– – – bar"]
  expect tab.texts(css(".hidden-mark")) == ["Hidden"]
  expect tab.attribute("Gauge Fill pressure", "aria-description") == "Hidden"
  switch_hidden(tab, "Gauge Fill pressure")
  expect exported(tab) == untouched and tab.count(css(".dimmed, .hidden-mark")) == 0
}

test "every kind of widget can be hidden, and then shows no made-up value and isn't previewed" {
  set_time_limit(120s)
  widgets = sample().project.screens[0].widgets
  tab = open_tab("/")
  expect tab.count(css(".bulb.on")) > 0 and tab.count(css(".bit.on")) > 0
  for widget in widgets { switch_hidden(tab, "{widget.content.label()} {widget.name}") }
  expect tab.count(css(".hidden-mark")) == 12 and tab.texts(css(".share-name")) == ["Alarms"]
  expect tab.texts(css(".figure, .amount")).map(it => it.starts_with("– – –"))
    == List.filled(11, true)
  expect tab.count(css(".bulb.on, .bit.on, .cost")) == 0
  expect tab.attribute(css("polyline"), "points") == ""
  tab.click("Preview")
  expect tab.count(css("#field > *")) == 0
}

// A style sheet reaches only its own file's tags, so the class alone doesn't show that it applies.
test "the dimmed style takes a gauge's needle away" {
  tab = open_small_project()
  switch_hidden(tab, "Gauge Feed")
  expect tab.bounding_boxes(css(".needle")).count(it => it.height > 0.0) == 1
}

test "a widget can be hidden and shown while the preview runs" {
  tab = open_small_project()
  tab.click("Gauge Feed")
  tab.click("Preview")
  tab.click(role(:switch, "Hidden"))
  expect tab.texts(css(".running .name")) == ["Pressure"]
  wait(5s)
  tab.press("ctrl+z")
  wait(500ms)
  expect tab.texts(css(".running .name")) == ["Pressure", "Feed"] and tab.count(css(".stale")) == 0
  expect not tab.has_text(css("#field"), "– – –")
}

// How it's edited.

test "a hidden widget can be moved, edited and deleted" {
  tab = open_small_project()
  switch_hidden(tab, "Gauge Feed")
  enter(tab, "Address", "300")
  tab.focus("Gauge Feed")
  tab.press("down")
  feed = saved_project(tab).screens[0].widgets[2]
  expect (feed.is_hidden, feed.address, feed.frame.y) == (true, 300, 1)
  tab.click("Delete")
  expect saved_project(tab).screens[0].widgets.map(it => it.name) == ["Pressure", "Burner"]
}

test "a hidden gauge keeps its words" {
  tab = open_hiding("Filler", ["Gauge Fill pressure"])
  before = saved_project(tab)
  tab.click("Lamp Rinser")
  enter(tab, "Address", "103")
  expect last_toast(tab).contains("“Rinser” at 103 would split “Fill pressure” at 102–103.")
  tab.click("Gauge Fill pressure")
  enter(tab, "Address", "20")
  expect last_toast(tab).contains("“Fill pressure” at 20–21 would be in the forbidden range 16–63.")
  forbid(tab, "102", "103")
  expect last_toast(tab)
    .contains("“Fill pressure” at 102–103 would be in the forbidden range 102–103.")
  expect saved_project(tab) == before
}

test "a hidden gauge follows its tag, and counts as a user" {
  tab = open_tags(sample().project)
  tab.type("Tag name", "FillPressure")
  tab.type("Tag address", "102")
  tab.type("Tag type", "32-bit float")
  tab.click("Add tag")
  tab.click("Panel")
  tab.click("Gauge Fill pressure")
  enter(tab, "Tag", "FillPressure")
  switch_hidden(tab, "Gauge Fill pressure")
  tab.click(role(:tab, "Tags"))
  expect tab.texts(css(".tags .users")) == ["Fill pressure (Filler)"]
  tab.click("Delete FillPressure")
  expect last_toast(tab)
    .contains("“Fill pressure” would be left without the tag that it's bound to.")
  enter(tab, "Address of FillPressure", "130")
  expect load_of(tab) == "44.8%"
  tab.click("Panel")
  switch_hidden(tab, "Gauge Fill pressure")
  expect reads_of(tab, 0, [130]) == ["130–131 every 250"] and load_of(tab) == "56.6%"
}

// How it's saved and exported.

test "a duplicate is hidden too, and both last through a reload" {
  tab = open_hiding("Pasteurizer", ["Gauge Steam pressure"])
  expect load_of(tab) == "29.8%"
  tab.click("Duplicate")
  expect tab.value("Name") == "Gauge 1" and tab.is_checked(role(:switch, "Hidden"))
  expect load_of(tab) == "29.8%"
  tab.reload()
  tab.click("Open Pasteurizer")
  expect tab.texts(css(".dimmed .name")) == ["Steam pressure", "Gauge 1"]
  expect load_of(tab) == "29.8%"
}

// rules/bundle.tests opens an earlier export.
test "the export has a hidden gauge in its layout and not in its plan, and opens again" {
  tab = open_hiding("Pasteurizer", ["Gauge Steam pressure"])
  text = exported(tab)
  written = json.parse(text)
  steam = written.at("layout").at("screens").item(2).at("widgets").item(4)
  expect steam.at("hidden").bool() and steam.at("address").int() == 416
  expect reads_of(tab, 2, [416, 417]).is_empty()
  expect not written.at("reading_plan").json().contains("Steam pressure")
  other = open_tab("/", browser: "other")
  choose_file(other, text)
  other.click("Replace")
  other.click("Open Pasteurizer")
  expect other.texts(css(".dimmed .name")) == ["Steam pressure"] and load_of(other) == "29.8%"
}
