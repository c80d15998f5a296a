import test_tabs { BrowserTab, css, open_tab, role }
import ./helpers {
  enter, forbid, import_list, last_toast, load_of, loads_in, open_empty_project, open_tags,
  open_with, sample_loads, saved_project,
}
import ./rules/fixtures { gauge, small_project, widget }
import ./rules/project { Alarm, Motor, Offset, Role }
import ./rules/sample { sample }

with test_tabs

// A second motor follows the first in memory, and a gauge lies just past the second.
fn open_two_motors() -> BrowserTab {
  var project = small_project()
  project.screens[1].widgets.push(widget(21, "Fan", 206, :ms500, :motor(Motor { block_id: 30 })))
  project.screens[1].widgets.push(widget(22, "Draft", 211, :s1, gauge(:int16)))
  tab = open_with(project)
  tab.click("Open Pumps")
  tab.click("Motor blocks")
  tab
}

test "a new part appears in every motor, at an offset that's free in all of them" {
  tab = open_two_motors()
  expect tab.texts(css(".users")) == ["A change here reaches 2 motors: Pump, Fan."]
  tab.click("Add a number")
  tab.click("Add an alarm")
  parts = saved_project(tab).blocks[0].parts
  expect parts[4].offset == 12 and (parts[5].offset, parts[5].role) == (0, :alarm(2))
  tab.click("Panel")
  expect tab.count(css(".widget .part", text: "Number 1")) == 2
}

test "new numbers fill a block's gaps, until its motor has no free word left" {
  tab = open_empty_project()
  forbid(tab, "5", "4095")
  for button in ["Panel", "Add Motor", "Direct starter"] { tab.click(button) }
  expect tab.value("Base address") == "0"
  tab.click("Motor blocks")
  tab.click(role(:button, "Direct starter"))
  for _ in 0..3 { tab.click("Add a number") }
  expect saved_project(tab).blocks[1].parts[3..].map(it => it.offset) == [1, 4]
  expect last_toast(tab).contains("No offset is free in all of this block's motors and tags.")
}

test "an offset that would split a value of the next motor is refused" {
  tab = open_two_motors()
  enter(tab, css("[data-part='31'] [name=offset]"), "8")
  expect last_toast(tab).contains("“Pump: Running” at 208 would split “Fan: Speed” at 207–208.")
  expect tab.value(css("[data-part='31'] [name=offset]")) == "0"
}

test "a part can have a rate of its own, or go back to its motor's" {
  tab = open_two_motors()
  before = load_of(tab)
  tab.type(css("[data-part='33'] [name=rate]"), "100 ms")
  expect saved_project(tab).blocks[0].parts[2].rate == :ms100 and load_of(tab) != before
  tab.type(css("[data-part='33'] [name=rate]"), "Motor's rate")
  expect load_of(tab) == before
}

test "only a block that no motor uses can be deleted" {
  tab = open_two_motors()
  expect tab.is_disabled("Delete this block")
  tab.click("New block")
  expect tab.value("Block name") == "Block 1"
  tab.click("Delete Running")
  tab.click("Delete this block")
  expect tab.value("Block name") == "Drive"
}

test "a motor can be switched to another block" {
  tab = open_two_motors()
  tab.click("New block")
  tab.click("Panel")
  tab.click("Motor Fan")
  tab.type("Block", "Block 1")
  expect tab.texts(css(".selected .bit")) == ["Running"]
}

test "a new block and its first part each get an id, even if the free ones are apart" {
  var project = small_project()
  project.alarms[0].id = 4
  tab = open_with(project)
  tab.click("Motor blocks")
  tab.click("New block")
  block = saved_project(tab).blocks[1]
  expect (block.id, block.parts.map(it => it.id)) == (3, [5])
}

// Some controllers keep all the motors' speeds in one table, far from their status words.
test "a motor whose parts are far apart is added as long as its own words are free" {
  var project = small_project()
  project.blocks[0].parts[2].offset = 250
  for i in 0..20 {
    project.alarms.push(Alarm { id: 100 + i, message: "Level", address: 190 + 200 * i, bit: 0 })
  }

  tab = open_with(project)
  tab.click("Add Motor")
  tab.click("Drive")
  expect last_toast(tab) == "" and tab.value("Name") == "Motor 1"
}

fn add_to_first_block(tab: BrowserTab, button: Str) -> (Offset, Role) {
  tab.click(role(:tab, "Motor blocks"))
  tab.click(button)
  part = saved_project(tab).blocks[0].parts.last() else panic("the block has parts")
  (part.offset, part.role)
}

test "a new alarm or lamp passes over a bit that a tag has, in a motor or in a motor tag" {
  set_time_limit(120s)
  expect add_to_first_block(open_tab("/", browser: "laptop"), "Add an alarm") == (0, :alarm(2))

  tab = open_tags(sample().project)
  import_list(tab, [
    "name;address;type;bit;block",
    "FillerManual;200;bit;2",
    "Spare;600;motor;;Variable drive",
    "SpareManual;600;bit;3",
  ])
  expect add_to_first_block(tab, "Add an alarm") == (0, :alarm(4))
  expect add_to_first_block(tab, "Add a lamp") == (0, :state(5))
  expect loads_in(tab) == sample_loads

  // Only the page's own choice keeps clear.
  enter(tab, css("[data-part='12'] [name=bit]"), "2")
  expect saved_project(tab).blocks[0].parts[1].role == :alarm(2)
}

test "a new lamp passes over a bit that one of the project's alarms has" {
  var project = sample().project
  (project.alarms[2].address, project.alarms[2].bit) = (216, 2)
  expect add_to_first_block(open_with(project), "Add a lamp") == (0, :state(3))
}

test "a new alarm gets a word of its own if a number has the block's first" {
  tab = open_tags(sample().project)
  import_list(tab, ["name;address;type", "FillerStatus;200;int16"])
  expect add_to_first_block(tab, "Add an alarm") == (5, :alarm(0))
}
