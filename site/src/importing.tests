// Importing and downloading the list of tags.
import json
import test_tabs { BrowserTab, css, open_tab, role }
import ./helpers {
  choose_bytes, choose_file, choose_list, enter, exported, exported_plans, import_list, last_toast,
  loads_in, open_bound_sample, open_tags, sample_loads, sample_tags, saved_project, saved_widget,
}
import ./rules/bindings { readers_in }
import ./rules/project { Quantity }
import ./rules/sample { sample }

with test_tabs

const moved_alarms: List<Text> = [
  "name;address;type;bit;block",
  "Estop;500;bit;3;",
  "Capper;300;motor;;Direct starter",
]

// Added, changed, unchanged and missing.
fn counts_in(tab: BrowserTab) -> Text { tab.texts(css("dialog dd")).join(" ") }

// A list that's accepted.

test "seven tags are added to the sample, and five things then match" {
  tab = open_tags(sample().project)
  expect tab.is_visible("There are no tags yet.")
  choose_list(tab, sample_tags)
  expect counts_in(tab) == "7 0 0 0"
  tab.click("Apply")
  expect loads_in(tab) == sample_loads and tab.count(css("dialog")) == 0
  tab.click("Bind matching")
  expect loads_in(tab) == sample_loads and last_toast(tab).contains("Bound 5 things.")
  expect readers_in(saved_project(tab)).filter(it => it.tag_id is not none).map(it => it.name)
    == ["Fill pressure", "Line speed", "Product temperature", "Capper", "Emergency stop pressed"]
}

test "a float that's shown twice moves by one word, and one Undo moves it back" {
  set_time_limit(120s)
  tab = open_bound_sample()
  tab.click("Open Pasteurizer")
  tab.click("Add to screen: FillPressure")
  expect saved_widget(tab, "FillPressure").rate == :s1 and loads_in(tab)[2] == "44.5%"
  before = saved_project(tab)
  enter(tab, "Address of FillPressure", "103")
  expect last_toast(tab).contains("“Line speed” at 104 would split “Fill pressure” at 103–104.")

  choose_list(tab, ["type,name,address", "float32,fillpressure,103", "int16,LineSpeed,102"])
  expect counts_in(tab) == "0 2 0 5"
  tab.click("Apply")
  expect ["Fill pressure", "FillPressure", "Line speed"].map(it => saved_widget(tab, it).address)
    == [103, 103, 102]
  expect saved_widget(tab, "Fill pressure").content is :meter(gauge)
    and gauge.quantity == Quantity { format: :float32, high: 6, unit: "bar" }
  expect tab.value("Address of FillPressure") == "103"
  tab.click("Undo")
  expect saved_project(tab) == before
}

test "the summary has each screen's load before and after, and moved alarms reach every plan" {
  set_time_limit(120s)
  tab = open_bound_sample()
  before = saved_project(tab)
  choose_list(tab, moved_alarms)
  expect tab.texts(css("dialog td")) == [
    "Filler", "46.7% Fresh", "50.9% Fresh",
    "Conveyors", "114.8% Overloaded", "118.4% Overloaded",
    "Pasteurizer", "41.6% Fresh", "46.1% Fresh",
  ]
  tab.click("Cancel")
  expect saved_project(tab) == before and loads_in(tab) == sample_loads

  import_list(tab, moved_alarms)
  expect loads_in(tab) == ["50.9%", "118.4%", "46.1%"]
  expect saved_project(tab).alarms[..2].map(it => (it.address, it.bit)) == [(500, 3), (0, 1)]
  for plan in exported_plans(tab) {
    for word in [300, 500] {
      expect plan.requests.any(it => it.first_word == word and it.every_ms == 1000)
    }
  }
}

test "an import that's waiting doesn't erase what another tab does meanwhile" {
  set_time_limit(120s)
  tab = open_bound_sample()
  choose_list(tab, moved_alarms)
  var newer = saved_project(tab)
  _ = newer.screens.pop()
  is_heard = each(true, false)
  tab.store(:unsent, "project", json.encode(newer), is_heard: is_heard)
  if not is_heard {
    tab.click("Apply")
    expect saved_project(tab) == newer
  }

  expect tab.count(css("dialog td")) == 6
  tab.click("Apply")
  expect saved_project(tab).screens.size == 2 and saved_project(tab).alarms[0].address == 500
}

// A list that's refused.

test "a refusal lists each bad row, and nothing is imported" {
  set_time_limit(120s)
  tab = open_bound_sample()
  tab.reload()
  tab.click(role(:tab, "Tags"))
  before = saved_project(tab)
  choose_list(tab, [
    "name;address;type;block", "Level;600;int16;", "Heat;abc;float32;", "Mass;604;real;",
    "LEVEL;610;int16;", "Pump;620;motor;Soft starter",
  ])
  expect tab.texts(css(".faults li")) == [
    "Line 3: The address “abc” isn't a whole number from 0 to 4095.",
    "Line 4: The type “real” isn't int16, int32, float32, float64, bit or motor.",
    "Line 5: The name “LEVEL” is repeated from line 2.",
    "Line 6: No block is named “Soft starter”.",
  ]
  expect not tab.is_visible("Apply")
  tab.click("Close")
  choose_list(tab, ["name;address;type", "Level;600;int16", "LineSpeed;30;int16"])
  expect tab.texts(css("dialog .alert"))
    == ["“Line speed” at 30 would be in the forbidden range 16–63."]
  tab.click("Close")
  choose_bytes(tab, concat(["name;address;type\nF", [0xfc], "ller;600;int16"]))
  expect last_toast(tab).contains("That file isn't UTF-8 text.")
  expect saved_project(tab) == before and tab.is_disabled("Undo")
}

test "a row that has slipped beyond the header is refused, but one with only a comment is skipped" {
  set_time_limit(120s)
  tab = open_tags(sample().project)
  for header in ["name;address;type", "name;address;type;comment"] {
    choose_list(tab, [header, "Level;600;int16", ";;;Flow;602;float32"])
    expect tab.texts(css(".faults li")) == ["Line 3: It has more cells than the header."]
    tab.click("Close")
    expect tab.is_visible("There are no tags yet.")
  }

  import_list(tab, ["name;address;type;comment", "Level;600;int16", ";;;Pumps;;", ";;;;;"])
  expect saved_project(tab).tags.map(it => it.name) == ["Level"]
}

// The largest list, and one that the page wrote.

// test/edit_speed.py times a rename among these tags.
test "2,000 tags change no load, can be searched, and leave no room for another" {
  set_time_limit(180s)
  tab = open_tags(sample().project)
  choose_list(tab, ["name,address,type"] + List.filled_by(2000, i => "T{i},{2000 + i},int16"))
  expect counts_in(tab) == "2,000 0 0 0"
  tab.click("Apply")
  expect loads_in(tab) == sample_loads
  tab.type("Search tags", "t199")
  expect tab.count(css(".tags .users")) == 11
  tab.type("Tag name", "One more")
  enter(tab, "Tag address", "1999")
  expect last_toast(tab).contains("A project holds 2,000 tags at most.")
  choose_list(tab, ["name,address,type", "One more,1999,int16"])
  expect tab.texts(css("dialog .alert")) == ["A project holds 2,000 tags at most."]
}

test "the downloaded list and the export both open again, unless a binding disagrees" {
  set_time_limit(120s)
  tab = open_bound_sample()
  tab.click("Download tags")
  choose_bytes(tab, tab.downloads()[0].text().bytes)
  expect counts_in(tab) == "0 0 7 0"
  tab.click("Cancel")

  text = exported(tab)
  other = open_tab("/", browser: "laptop")
  (layout, tags) = text.cut_text(`"tags"`)
  choose_file(other, layout.replace(`"address": 102`, `"address": 130`) + `"tags"` + (tags else ""))
  expect last_toast(other)
    .contains("“Fill pressure” would have another address or type than its tag")
  expect other.is_disabled("Undo")
  choose_file(other, text)
  other.click("Replace")
  expect saved_project(other) == saved_project(tab)
}
