// Steps that the page's tests share.
import json
import test_tabs { BrowserTab, css, open_blank_tab }
import ./rules/fixtures { small_project }
import ./rules/project { Project }

pub fn open_with(project: Project) -> BrowserTab {
  tab = open_blank_tab()
  tab.store(:local, "project", json.encode(project))
  tab.visit("/")
  tab
}

pub fn open_small_project() -> BrowserTab { open_with(small_project()) }

pub fn load_of(tab: BrowserTab) -> Text { tab.texts(css(".load")).join("|") }
