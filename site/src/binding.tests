// Widgets and alarms that are bound to tags.
import test_tabs { BrowserTab, css, role }
import ./helpers {
  enter, last_toast, open_bound_sample, open_tags, open_with, saved_project, saved_widget,
}
import ./rules/fixtures { bound_project, gauge, small_project, tag, with_tags }
import ./rules/project { Block, Motor }

with test_tabs

fn open_with_spare_tags() -> BrowserTab {
  var project = small_project()
  project.blocks.push(Block { id: 60, name: "Starter" })
  project.tags = [
    tag(50, "Level 2", 304, :number(:int16)),
    tag(51, "Level", 300, :number(:float64)),
    tag(52, "Level high", 310, :bit(5)),
    tag(53, "Level pump", 320, :motor(Motor { block_id: 60 })),
  ]
  open_with(project)
}

test "a gauge takes its tag's address and format, which it keeps when it's unbound" {
  tab = open_with_spare_tags()
  tab.click("Gauge Feed")
  tab.type("Tag", "level")
  expect tab.texts(css("[role=listbox] [role=option]")) == ["Level 300", "Level 2 304"]
  tab.press("enter")
  expect tab.value("Tag") == "Level" and tab.value("Address") == "300"
  expect tab.is_disabled("Address") and tab.is_disabled("Format")
  enter(tab, "Unit", "l")
  tab.click("Unbind Feed")
  expect tab.value("Tag") == "" and tab.is_enabled("Address") and tab.is_enabled("Format")
  expect tab.value("Address") == "300" and tab.value("Format") == "float64"
  expect tab.value("Unit") == "l" and saved_project(tab).screens[0].widgets[2].tag_id is none
}

test "a lamp, a motor and an alarm are offered just the tags that they can show" {
  tab = open_with_spare_tags()
  tab.click("Lamp Burner")
  enter(tab, "Tag", "level")
  expect tab.value("Address") == "310" and tab.value("Bit") == "5" and tab.is_disabled("Bit")
  tab.click("Open Pumps")
  tab.click("Motor Pump")
  enter(tab, "Tag", "level")
  expect tab.value("Base address") == "320"
    and tab.value("Block") == "60"
    and tab.is_disabled("Block")
  tab.click(role(:tab, "Alarms"))
  enter(tab, "Tag of Door open", "level")
  expect tab.value("Address of Door open") == "310" and tab.value("Bit of Door open") == "5"
  expect tab.is_disabled("Address of Door open") and tab.is_disabled("Bit of Door open")
  tab.click("Unbind Door open")
  expect tab.is_enabled("Bit of Door open") and saved_project(tab).alarms[0].address == 310
}

test "a name that's typed and not picked binds nothing" {
  tab = open_with(bound_project())
  tab.click("Gauge Pressure")
  tab.type("Tag", each("", "Nothing"))
  tab.press("enter")
  tab.focus("Name")
  expect tab.value("Tag") == "P" and tab.is_disabled("Undo")
}

test "a duplicate is unbound, and clear of tags" {
  var project = bound_project()
  project.tags.push(tag(54, "Next", 109, :number(:int16)))
  tab = open_with(project)
  tab.click("Gauge Pressure")
  tab.click("Duplicate")
  expect tab.value("Tag") == "" and tab.value("Address") == "110"
}

test "an edit to a tag reaches what's bound to it, and one Undo takes both back" {
  tab = open_tags(bound_project())
  enter(tab, "Address of P", "300")
  tab.type("Type of P", "64-bit float")
  enter(tab, "Bit of D", "9")
  pressure = saved_project(tab).screens[0].widgets[0]
  expect pressure.address == 300 and pressure.content == gauge(:float64)
  expect saved_project(tab).alarms[0].bit == 9
  for _ in 0..3 { tab.click("Undo") }
  expect saved_project(tab) == bound_project()
}

test "a tag is added to the open screen as a bound readout, lamp or motor with its name" {
  tab = open_with_spare_tags()
  tab.click("Open Pumps")
  tab.click(role(:tab, "Tags"))
  for name in ["Level", "Level high", "Level pump"] { tab.click("Add to screen: {name}") }
  expect saved_project(tab).screens[1].widgets[1..]
      .map(it => (it.content.label(), it.name, it.address, it.tag_id))
    == [
      ("Readout", "Level", 300, some(51)),
      ("Lamp", "Level high", 310, some(52)),
      ("Motor", "Level pump", 320, some(53)),
    ]
  expect tab.texts(css(".tags .users"))
    == ["Nothing", "Level (Pumps)", "Level high (Pumps)", "Level pump (Pumps)"]
}

test "a tag in a forbidden range can't be added to a screen" {
  tab = open_tags(with_tags([tag(50, "Locked", 105, :bit(0))]))
  tab.click("Add to screen: Locked")
  expect last_toast(tab).contains("“Locked” at 105 would be in the forbidden range 104–107.")
  expect tab.is_disabled("Undo")
}

test "Bind matching is one step to undo, and none if nothing matches" {
  unbound = with_tags(bound_project().tags)
  tab = open_tags(unbound)
  tab.click("Bind matching")
  expect last_toast(tab).contains("Bound 4 things.") and saved_project(tab) == bound_project()
  expect tab.texts(css(".tags .users"))
    == ["Pressure (Boiler)", "Burner (Boiler)", "Pump (Pumps)", "Door open (alarm)"]
  tab.click("Bind matching")
  expect last_toast(tab).contains("Nothing unbound matches exactly one tag.")
  tab.click("Undo")
  expect saved_project(tab) == unbound and tab.is_disabled("Undo")
}

test "each edit that would break a tag's rules is refused, with its reason" {
  set_time_limit(120s)
  tab = open_bound_sample()
  before = saved_project(tab)
  tab.click("Panel")
  tab.focus("Readout Rejects")
  enter(tab, "Tag", "SafetyCount")
  expect last_toast(tab).contains("“Rejects” at 20–21 would be in the forbidden range 16–63.")
  tab.focus("Lamp Rinser")
  enter(tab, "Address", "109")
  expect last_toast(tab).contains("“Rinser” at 109 would lie partly on “Flow” (a tag) at 108–109.")
  tab.click(role(:tab, "Tags"))
  enter(tab, "Address of LineSpeed", "30")
  expect last_toast(tab).contains("“Line speed” at 30 would be in the forbidden range 16–63.")
  tab.type("Type of Estop", "16-bit integer")
  expect last_toast(tab).contains("“Emergency stop pressed” is bound to “Estop”, and can't show")
  tab.click("Delete LineSpeed")
  expect last_toast(tab).contains("“Line speed” would be left without the tag")
  expect saved_project(tab) == before

  tab.click("Delete Flow")
  tab.click("Panel")
  enter(tab, "Address", "109")
  expect saved_widget(tab, "Rinser").address == 109
}
