// The Controller page: the line, the size limit and the forbidden ranges.
import test_tabs { css }
import ./helpers { enter, forbid, last_toast, load_of, open_small_project, saved_project }

with test_tabs

// At 9,600 baud one word takes 27,188 µs and three take 31,771, which makes 19.6% in all.
test "each speed shows the load that choosing it gives" {
  tab = open_small_project()
  tab.click("Controller")
  expect tab.texts(css(".trial"))[1..3] == ["19.6% Fresh", "13.1% Fresh"]
  tab.click("9,600 baud")
  expect load_of(tab) == "19.6%"
  enter(tab, "Answer delay in ms", "0")
  expect load_of(tab) == "13.1%"
}

test "the speeds are tried on the open screen" {
  tab = open_small_project()
  tab.click("Open Pumps")
  tab.click("Controller")
  expect tab.texts(css(".trial"))[2] == "6.3% Fresh"
}

test "a size limit has to leave room for the widest value" {
  tab = open_small_project()
  tab.click("Controller")
  enter(tab, "Most words in a request", "3")
  expect saved_project(tab).controller.size_limit == 16
  enter(tab, "Most words in a request", "4")
  expect saved_project(tab).controller.size_limit == 4
}

test "a range can't be forbidden while a value is in it, or written backward" {
  tab = open_small_project()
  forbid(tab, "204", "210")
  expect last_toast(tab)
    .contains("“Pump: Hours” at 203–204 would be in the forbidden range 204–210.")
  enter(tab, "First word", "211")
  expect last_toast(tab).contains("The last word can't come before the first.")
  enter(tab, "First word", "205")
  expect tab.is_visible("205–210") and tab.value("First word") == ""
}

test "allowing a range lets a request bridge it" {
  tab = open_small_project()
  tab.click("Gauge Feed")
  tab.click("250 ms")
  tab.click("Controller")
  tab.type("First word", "50")
  tab.click("Forbid")
  expect tab.has_text(css(".merging"), "in 4 requests")
  tab.click("Allow 104–107")
  expect tab.has_text(css(".merging"), "in 3 requests")
  expect saved_project(tab).controller.forbidden.map(it => it.span().text()) == ["50"]
}
