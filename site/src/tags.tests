// Adding, editing and deleting tags by hand.
import test_tabs { BrowserTab, css }
import ./helpers { enter, last_toast, loads_in, open_tags, saved_project }
import ./rules/fixtures { drive_type, small_project, tag, with_tags }

with test_tabs

fn add_tag(tab: BrowserTab, name: Str, address: Str, type_label: Str) {
  tab.type("Tag name", name)
  tab.type("Tag address", address)
  tab.type("Tag type", type_label)
  tab.click("Add tag")
}

test "tags of each type are added, change no load, and last through a reload" {
  tab = open_tags(small_project())
  add_tag(tab, " Level ", "104", "32-bit float")
  add_tag(tab, "Spare", "300", "Motor: Drive")
  tab.type("Tag type", "Bit")
  tab.type("Tag bit", "7")
  add_tag(tab, "Stop", "0", "Bit")
  tab.reload()
  expect saved_project(tab).tags.map(it => (it.name, it.address, it.tag_type))
    == [("Level", 104, :number(:float32)), ("Spare", 300, drive_type), ("Stop", 0, :bit(7))]
  expect loads_in(tab) == ["13.1%", "6.3%"]
}

test "a tag that would break a rule isn't added, and what was typed stays" {
  tab = open_tags(with_tags([tag(50, "Level", 300, :number(:float32))]))
  for (name, address, reason) in [
    (" ", "400", "A name can't be blank."),
    ("LEVEL", "400", "Two tags would be named “LEVEL”"),
    ("Flow", "abc", "This field takes a whole number from 0 to 4095."),
    ("Flow", "4096", "The controller has words 0 to 4095."),
    ("Flow", "301", "“Level” (a tag) at 300–301 would lie partly on “Flow” (a tag) at 301."),
  ] {
    add_tag(tab, name, address, "16-bit integer")
    expect last_toast(tab).contains(reason) and tab.value("Tag name") == name
    tab.click("Dismiss")
  }

  expect tab.is_disabled("Undo")
}

test "a tag is edited and deleted in its row, a step at a time" {
  start = tag(50, "Level", 300, :number(:float32))
  tab = open_tags(with_tags([start]))
  enter(tab, "Name of Level", "level")
  enter(tab, "Address of level", "100")
  tab.type("Type of level", "Bit")
  expect last_toast(tab).contains("“Pressure” at 100–101 would lie partly on “level”")
  enter(tab, "Address of level", "102")
  expect tab.value("Address of level") == "100"
  enter(tab, "Address of level", "400")
  tab.type("Type of level", "Bit")
  enter(tab, "Bit of level", "15")
  expect saved_project(tab).tags == [tag(50, "level", 400, :bit(15))]
  tab.click("Delete level")
  expect tab.is_visible("There are no tags yet.")
  for _ in 0..6 { tab.click("Undo") }
  expect saved_project(tab).tags == [start] and tab.is_disabled("Undo")
}

test "the search goes by names alone" {
  tab = open_tags(with_tags([tag(50, "Zone 300", 400, :bit(0)), tag(51, "Level", 300, :bit(0))]))
  tab.type("Search tags", each("300", "zONE"))
  expect tab.is_visible("Name of Zone 300") and not tab.is_visible("Name of Level")
}

test "a block can't be changed so that its tag overlaps in part, or deleted from under it" {
  tab = open_tags(with_tags([
    tag(50, "Spare", 300, drive_type),
    tag(51, "Level", 305, :number(:float32)),
  ]))
  tab.click("Open Pumps")
  tab.click("Delete this screen")
  tab.click("Motor blocks")
  enter(tab, css("[data-part='31'] [name=offset]"), "6")
  expect last_toast(tab).contains("“Spare” (a tag) at 306 would lie partly on “Level”")
  tab.click("Delete this block")
  expect last_toast(tab).contains("The tag “Spare” would be left without its motor block.")
}
