// Steps that the page's tests share.
import json
import test_tabs { BrowserTab, css, open_tab, role }
import ./rules/bundle { Bundle, ScreenPlan }
import ./rules/fixtures { small_project }
import ./rules/project { Project, Widget }
import ./rules/sample { sample }

pub const sample_loads: List<Text> = ["46.7%", "114.8%", "41.6%"]

// Five of these match something in the sample.
pub const sample_tags: List<Text> = [
  "Name;Address;Type;Bit;Block;Comment",
  `FillPressure;102;float32;;;"P1; after the valve"`,
  "LineSpeed;104;INT16;;;",
  "ProductTemp;106;float32;;;",
  "Flow;108;float32;;;",
  "Estop;0;bit;0;;",
  "SafetyCount;20;int32;;;",
  "Capper;208;motor;;Direct starter;",
]

pub fn open_with(project: Project) -> BrowserTab {
  tab = open_tab("/")
  reload_with(tab, project)
  tab
}

pub fn reload_with(tab: BrowserTab, project: Project) {
  tab.store(:unsent, "project", json.encode(project))
  tab.reload()
}

pub fn open_small_project() -> BrowserTab { open_with(small_project()) }

pub fn open_empty_project() -> BrowserTab {
  tab = open_tab("/")
  for button in ["New", "Empty project", "Replace"] { tab.click(button) }
  tab
}

pub fn open_tags(project: Project) -> BrowserTab {
  tab = open_with(project)
  tab.click(role(:tab, "Tags"))
  tab
}

pub fn open_bound_sample() -> BrowserTab {
  tab = open_tags(sample().project)
  import_list(tab, sample_tags)
  tab.click("Bind matching")
  tab
}

pub fn load_of(tab: BrowserTab) -> Text { tab.texts(css(".load")).join("|") }

pub fn loads_in(tab: BrowserTab) -> List<Text> { tab.texts(css(".screen-load")) }

pub fn enter(tab: BrowserTab, field: Str, text: Str) {
  tab.type(field, text)
  tab.press("enter")
}

pub fn forbid(tab: BrowserTab, first: Str, last: Str) {
  tab.click(role(:tab, "Controller"))
  tab.type("First word", first)
  enter(tab, "Last word", last)
}

pub fn last_toast(tab: BrowserTab) -> Text { tab.texts(css(".toast")).first() else "" }

pub fn saved_project(tab: BrowserTab) -> Project {
  json.try_decode<Project>(tab.stored(:unsent, "project") else "") else panic("nothing is saved")
}

pub fn saved_widget(tab: BrowserTab, name: Str) -> Widget {
  saved_project(tab).widgets().first_where(it => it.name == name) else panic("no such widget")
}

// A tab that's frozen, or in the back/forward cache, doesn't hear of another's saves.
pub fn save_unheard(tab: BrowserTab, project: Project) {
  tab.store(:unsent, "project", json.encode(project), is_heard: false)
}

pub fn switch_hidden(tab: BrowserTab, widget: Str) {
  tab.click(widget)
  tab.click(role(:switch, "Hidden"))
}

// The preview has to be running.
pub fn trip_or_clear(tab: BrowserTab, alarm: Str) {
  tab.click("Trip an alarm")
  tab.click(alarm)
  tab.press("escape")
}

pub fn choose_file(tab: BrowserTab, contents: [u8]) {
  tab.add_file("rig.json", "application/json", contents)
  tab.type(css("header input[type=file]"), "rig.json")
}

pub fn choose_bytes(tab: BrowserTab, bytes: [u8]) {
  tab.add_file("tags.csv", "text/csv", bytes)
  tab.type(css("main input[type=file]"), "tags.csv")
}

pub fn choose_list(tab: BrowserTab, lines: [Text]) { choose_bytes(tab, lines.join("\r\n").bytes) }

pub fn import_list(tab: BrowserTab, lines: [Text]) {
  choose_list(tab, lines)
  tab.click("Apply")
}

pub fn exported(tab: BrowserTab) -> Text {
  tab.click("Export")
  tab.click("Download")
  tab.click("Close")
  tab.downloads().last()?.text() else panic("nothing was downloaded")
}

pub fn exported_plans(tab: BrowserTab) -> List<ScreenPlan> {
  json.decode<Bundle>(exported(tab)).reading_plan
}
