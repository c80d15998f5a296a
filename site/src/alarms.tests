// The Alarms page.
import test_tabs { css, open_tab, role }
import ./helpers {
  enter, forbid, import_list, last_toast, load_of, loads_in, open_empty_project, open_small_project,
  saved_project,
}

with test_tabs

test "a new alarm shares a word, and one that's moved away costs every screen" {
  tab = open_small_project()
  tab.click("Alarms")
  tab.click("Add an alarm")
  expect tab.value("Address of Alarm 1") == "0" and tab.value("Bit of Alarm 1") == "0"
  expect loads_in(tab) == ["13.1%", "6.3%"]
  enter(tab, "Address of Alarm 1", "900")
  expect loads_in(tab) == ["14.9%", "8.1%"]
  tab.click("Delete Alarm 1")
  expect loads_in(tab) == ["13.1%", "6.3%"]
}

test "a new alarm takes a spare bit of a motor's word, unless a motor tag has that word" {
  set_time_limit(120s)
  (has_motor_tag, address, bit) = each((false, "216", "3"), (true, "221", "0"))
  tab = open_tab("/")
  if has_motor_tag {
    tab.click(role(:tab, "Tags"))
    import_list(tab, ["name;address;type;block", "Infeed;216;motor;Variable drive"])
  }

  tab.click(role(:tab, "Alarms"))
  enter(tab, "Bit of Air pressure low", "2")
  enter(tab, "Address of Air pressure low", "216")
  tab.click("Add an alarm")
  expect tab.value("Address of Alarm 1") == address and tab.value("Bit of Alarm 1") == bit
}

test "neither an alarm nor a widget is added when no word is free" {
  tab = open_empty_project()
  forbid(tab, "0", "4095")
  for (section, button) in [("Panel", "Add Lamp"), ("Alarms", "Add an alarm")] {
    tab.click(role(:tab, section))
    tab.click(button)
    expect last_toast(tab).contains("The controller has no free words left for it.")
    tab.click("Dismiss")
  }

  expect saved_project(tab).widgets().is_empty() and saved_project(tab).alarms.is_empty()
}

test "the alarm rate covers the alarms of motors too" {
  tab = open_small_project()
  tab.click("Show the alarms")
  expect tab.texts(css(".motor-alarms td")) == ["Pump: Fault", "200", "1"]
  tab.click("500 ms")
  expect tab.texts(css(".share-load"))[0] == "7.5%" and load_of(tab) == "16.8%"
}
