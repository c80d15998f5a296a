// What's typed in a field is kept however the person goes on from it, except by Escape.
import test_tabs { BrowserTab, css, open_blank_tab, role, wait }
import ./helpers { enter, load_of, open_small_project, open_with, reload_with, saved_project }
import ./rules/fixtures { small_project, tag }
import ./rules/sample { sample }
import ./state/navigation { Section }

with test_tabs

fn open_on_a_tablet() -> BrowserTab {
  tab = open_blank_tab()
  tab.add_touch_screen()
  tab.visit("/")
  reload_with(tab, small_project())
  tab
}

test "an entry that's left unfinished goes to its own widget, and not to the next one" {
  tab = open_small_project()
  tab.click("Gauge Feed")
  tab.type("Name", "Feed water")
  tab.click("Gauge Pressure")
  expect saved_project(tab).screens[0].widgets.map(it => it.name)
    == ["Pressure", "Burner", "Feed water"]
  expect tab.value("Name") == "Pressure"
}

test "a tap on the next widget keeps the address that was typed for the last" {
  tab = open_on_a_tablet()
  tab.tap("Gauge Feed")
  tab.type("Address", "300")
  tab.tap("Gauge Pressure")
  expect saved_project(tab).screens[0].widgets.map(it => it.address) == [100, 102, 300]
  expect tab.value("Name") == "Pressure"
}

test "a duplicate that's made from a field has what was typed there" {
  tab = open_on_a_tablet()
  tab.click("Gauge Feed")
  tab.type("Unit", "l/h")
  tab.press("ctrl+d")
  expect tab.texts(css(".figure small")) == ["bar", "l/h", "l/h"]
}

type Way = click(Text) | tap(Text) | key(Text) | finger_drag(Text)

fn go_on(tab: BrowserTab, way: Way) {
  match way {
    :click(target) => tab.click(target)
    :tap(target) => tab.tap(target)
    :key(keys) => tab.press(keys)
    :finger_drag(target) => {
      tab.finger_down(target, 10.0, 10.0)
      wait(1s)
      tab.finger_move(css("#field"), 200.0, 250.0)
      tab.finger_up()
    }
  }
}

fn ways_to_go_on() -> List<Way> {
  targets: List<Text> = [
    "Gauge Pressure", css(".grid"), css("[data-tip='102: Burner']"), "Burner", "Add Lamp",
    "Open Pumps", "Touch Pumps", "Add a screen", "Preview", "Controller",
  ]
  targets.flat_map(target => [Way.click(target), Way.tap(target)])
    + [:finger_drag("Gauge Pressure"), :finger_drag("Add Lamp"), :key("tab"), :key("ctrl+d")]
}

test "every way on from a field keeps its entry, once and in its own place" {
  set_time_limit(240s)
  tab = open_on_a_tablet()
  var lost = List<Way>()
  for field in ["Screen name", "Name"] {
    for way in ways_to_go_on() {
      reload_with(tab, small_project())
      if field == "Name" { tab.click("Gauge Feed") }
      tab.type(field, "Typed")
      go_on(tab, way)
      tab.press("tab")
      boiler = saved_project(tab).screens[0]
      names = [boiler.name] + boiler.widgets[..3].map(it => it.name)
      if names.join(" ")
          != if field == "Name" {
            "Boiler Pressure Burner Typed"
          } else {
            "Typed Pressure Burner Feed"
          } {
        lost.push(way)
      }
    }
  }

  expect lost == []
}

// A touch screen puts this in Chromium, which has its own idea of when a field reports a change.
test "in the editor, Escape drops the entry and selects nothing" {
  set_time_limit(120s)
  tab = open_on_a_tablet()
  reload_with(tab, sample().project)
  tab.click("Gauge Fill pressure")
  tab.type(each("Address", "Name"), "130")
  tab.press("escape")
  expect tab.count(css(".widget.selected")) == 0 and tab.is_visible("This screen")
  expect tab.is_disabled("Undo") and load_of(tab) == "46.7%"
  expect saved_project(tab) == sample().project
}

const text_field = "input:not([type=checkbox])"

// Where a widget's settings have a field to type in, whichever kind it is.
const fields: List<Text> = [
  ".settings > :nth-child(1)", ".settings > :nth-child(2)", ".settings > :nth-child(3)",
  ".settings > label:nth-child(4)", ".range > :nth-child(1)", ".range > :nth-child(2)",
  ".range > :nth-child(3)",
]

// Every field would accept a 7. Tag offers a list for it, except to the motor.
test "Escape drops an entry in any of a widget's settings, wherever they're shown" {
  set_time_limit(300s)
  section = each(Section.all)
  is_previewing = section == :panel and each(false, true)
  var project = small_project()
  project.tags = [tag(50, "Word 7", 300, :number(:int16)), tag(51, "Bit 7", 301, :bit(7))]
  tab = open_with(project)
  if is_previewing { tab.click("Preview") }
  tab.click(role(:tab, section.label))
  is_editing = section == :panel and not is_previewing
  for (screen, widget) in [("Boiler", "Feed"), ("Boiler", "Burner"), ("Pumps", "Pump")] {
    tab.click("Open {screen}")
    tab.click(widget)
    targets = fields.map(it => css(".inspector {it} {text_field}")).filter(it => tab.count(it) > 0)
    expect targets.size == tab.count(css(".inspector {text_field}"))
    for target in targets {
      before = tab.value(target)
      tab.type(target, "7")
      tab.press("escape")

      // Where the panel is being edited, it also selects nothing.
      if is_editing and tab.is_visible("This screen") { tab.click(widget) }
      expect tab.value(target) == before and (is_editing or tab.is_focused(target))
    }
  }

  // Leaving the field doesn't bring its entry back, and the next entry is saved as usual.
  tab.click(css(".load"))
  expect saved_project(tab) == project and tab.is_disabled("Undo") and load_of(tab) == "6.3%"
  enter(tab, css(".inspector [inputmode=numeric]"), "400")
  expect saved_project(tab).screens[1].widgets[0].address == 400
  tab.click(role(:tab, "Panel"))
  expect tab.is_visible("Stop") == is_previewing
}

test "Escape drops an entry even if it also closes a tooltip" {
  tab = open_with(small_project())
  tab.click("Gauge Feed")
  tab.type("Address", "300")
  tab.hover("Duplicate")
  wait(1s)
  expect tab.is_visible(role(:tooltip))
  tab.press("escape")
  tab.press("tab")
  expect saved_project(tab) == small_project()
}
