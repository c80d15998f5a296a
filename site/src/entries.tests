// What the fields refuse. Every one that takes a number is tried inside its range, and outside it.
import test_tabs { BrowserTab, css, open_tab, role }
import ./helpers {
  choose_file, enter, exported, import_list, last_toast, open_small_project, open_tags,
  saved_project,
}
import ./rules/sample { sample }

with test_tabs

const addresses = "The controller has words 0 to 4095."
const bits = "A word has bits 0 to 15."

fn expect_refusal(tab: BrowserTab, field: Str, typed: Str, reason: Str) {
  (shown, saved) = (tab.value(field), saved_project(tab))
  enter(tab, field, typed)
  expect last_toast(tab).contains("Not changed. {reason}")
  expect tab.value(field) == shown and saved_project(tab) == saved
  tab.click("Dismiss")
}

fn expect_range(tab: BrowserTab, field: Str, least: Int, most: Int, reason: Str) {
  for outside in [least - 1, most + 1] { expect_refusal(tab, field, "{outside}", reason) }
  for typed in ["x", "abc", "", "1.5", "99999999999999999999"] {
    expect_refusal(tab, field, typed, "This field takes a whole number from {least} to {most}.")
  }

  for inside in [most, least] {
    enter(tab, field, "{inside}")
    expect tab.value(field) == "{inside}" and last_toast(tab) == ""
  }
}

test "a widget's address, bit and range are refused with the reason" {
  tab = open_small_project()
  tab.click("Lamp Burner")
  expect_range(tab, "Address", 0, 4095, addresses)
  expect_range(tab, "Bit", 0, 15, bits)
  tab.click("Gauge Pressure")
  expect_refusal(
    tab,
    "Address",
    "4095",
    "“Pressure” at 4095–4096 would run past the last word, 4095.",
  )
  expect_refusal(tab, "Minimum", "-1000000000", "That has too many digits.")
  expect_refusal(tab, "Maximum", "1000000000", "That has too many digits.")
}

test "a blank name and an upside-down range are refused" {
  tab = open_small_project()
  tab.click("Gauge Feed")
  enter(tab, "Name", "  ")
  enter(tab, "Minimum", "100")
  expect tab.value("Name") == "Feed" and tab.value("Minimum") == "0"
  enter(tab, "Minimum", "-40")
  expect tab.texts(css(".selected .ends .digits")) == ["-40", "100"]
}

test "the size limit and the delay are refused with the reason" {
  tab = open_small_project()
  tab.click("Controller")
  expect_range(tab, "Most words in a request", 4, 125, "The limit is 4 to 125 words.")
  expect_range(tab, "Answer delay in ms", 0, 200, "The delay is 0 to 200 ms.")
}

test "an alarm's address and bit are refused with the reason" {
  tab = open_small_project()
  tab.click(role(:tab, "Alarms"))
  expect_range(tab, "Address of Door open", 0, 4095, addresses)
  expect_range(tab, "Bit of Door open", 0, 15, bits)
}

test "a part's offset and bit are refused with the reason" {
  tab = open_small_project()
  tab.click("Motor blocks")
  expect_range(tab, css("[data-part='31'] [name=offset]"), 0, 255, "An offset is 0 to 255 words.")
  expect_range(tab, css("[data-part='31'] [name=bit]"), 0, 15, bits)
  expect_range(tab, css("[data-part='32'] [name=bit]"), 0, 15, bits)
}

test "a tag's name, address and bit are refused with the reason" {
  set_time_limit(120s)
  tab = open_tags(sample().project)
  import_list(tab, ["name;address;type;bit", "Stop;600;bit;3"])
  expect_refusal(tab, "Name of Stop", " ", "A name can't be blank.")
  expect_range(tab, "Bit of Stop", 0, 15, bits)
  expect_range(tab, "Address of Stop", 0, 4095, addresses)
}

test "a new tag's address and bit are refused with the reason, and stay in the form" {
  set_time_limit(120s)
  tab = open_tags(sample().project)
  tab.type("Tag name", "Go")
  tab.type("Tag type", "Bit")
  for (address, bit, reason) in [
    ("601", "16", bits),
    ("601", "-1", bits),
    ("601", "x", "This field takes a whole number from 0 to 15."),
    ("4096", "0", addresses),
    ("-1", "0", addresses),
    ("x", "0", "This field takes a whole number from 0 to 4095."),
  ] {
    tab.type("Tag address", address)
    enter(tab, "Tag bit", bit)
    expect last_toast(tab).contains("Not changed. {reason}") and tab.is_disabled("Undo")
    expect ["Tag name", "Tag address", "Tag bit"].map(it => tab.value(it)) == ["Go", address, bit]
    tab.click("Dismiss")
  }

  for (name, address, bit) in [("Last", "4095", "15"), ("First", "0", "0")] {
    tab.type("Tag name", name)
    tab.type("Tag address", address)
    enter(tab, "Tag bit", bit)
    expect tab.value("Address of {name}") == address and tab.value("Bit of {name}") == bit
  }
}

test "a forbidden range has to lie in the memory" {
  tab = open_small_project()
  tab.click("Controller")
  for (first, last) in [("4096", ""), ("-1", "5"), ("4000", "4096")] {
    tab.type("First word", first)
    enter(tab, "Last word", last)
    expect last_toast(tab).contains("Not changed. {addresses}") and tab.is_disabled("Undo")
    tab.click("Dismiss")
  }

  for (first, last) in [("abc", ""), ("4000", "4o95")] {
    tab.type("First word", first)
    enter(tab, "Last word", last)
    expect last_toast(tab).contains("This field takes a whole number from 0 to 4095.")
    tab.click("Dismiss")
  }

  enter(tab, "Last word", "4095")
  expect tab.is_visible("4000–4095")
}

test "a gauge can be drawn from 0 to 1.6, also after a reload and in an export" {
  set_time_limit(120s)
  tab = open_tab("/")
  tab.focus("Gauge Fill pressure")
  enter(tab, "Maximum", each("1,6", "1.6"))
  expect tab.value("Maximum") == "1.6"
  expect_refusal(tab, "Maximum", "1.6005", "Three decimals is the most")
  expect_refusal(tab, "Minimum", "1,6", "The minimum has to be less than the maximum.")
  expect_refusal(tab, "Address", "abc", "This field takes a whole number from 0 to 4095.")
  ends = css("[aria-label='Gauge Fill pressure'] .ends .digits")
  expect tab.texts(ends) == ["0", "1.6"]
  tab.reload()
  expect tab.texts(ends) == ["0", "1.6"]

  other = open_tab("/", browser: "laptop")
  choose_file(other, exported(tab))
  other.click("Replace")
  expect other.texts(ends) == ["0", "1.6"]
}
