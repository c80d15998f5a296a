// Steps that the page's tests share.
import json
import test_tabs { BrowserTab, css, open_blank_tab }
import ./rules/fixtures { small_project }
import ./rules/project { Project }

pub fn open_with(project: Project) -> BrowserTab {
  tab = open_blank_tab()
  tab.store(:local, "project", json.encode(project))
  tab.visit("/")
  tab
}

pub fn open_small_project() -> BrowserTab { open_with(small_project()) }

pub fn load_of(tab: BrowserTab) -> Text { tab.texts(css(".load")).join("|") }

pub fn enter(tab: BrowserTab, field: Str, text: Str) {
  tab.type(field, text)
  tab.press("enter")
}

pub fn last_toast(tab: BrowserTab) -> Text { tab.texts(css(".toast")).first() else "" }

pub fn saved_project(tab: BrowserTab) -> Project {
  json.try_decode<Project>(tab.stored(:local, "project") else "") else panic("nothing is saved")
}
