import test_tabs { css, open_tab }

with test_tabs

test "the panel draws the open screen, and its buttons open the others" {
  tab = open_tab("/")
  expect tab.count(css(".widget")) == 12
  tab.click("Touch Pasteurizer")
  expect tab.texts(css(".widget .name")) == [
    "Heating zone", "Holding zone", "Cooling zone", "Hot water", "Steam pressure", "Energy used",
  ]
  expect tab.texts(css(".widget .bit")) == ["Running", "Tripped"]
}
