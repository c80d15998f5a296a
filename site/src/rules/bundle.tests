import ./fixtures { accepted, checked_small_project, earlier_export, small_project }
import ./project { Meter, Quantity }
import ./sample { sample }

expect ["Bottling line 3", "Süd/West: 2", "../"].map(file_name)
  == ["bottling-line-3.json", "süd-west-2.json", "panel.json"]

expect read_bundle(write_bundle(sample())).project == sample().project

fn reason_for(text: Str) -> Text {
  _ = read_bundle(text) catch refusal { return refusal.reason }
  "opened"
}

test "a file that's damaged, or that breaks a rule, isn't opened" {
  good = write_bundle(checked_small_project())
  expect reason_for(good[..good.size - 9]).starts_with("It isn't a Taktwerk export")
  expect reason_for(good.replace(`"size_limit": 16`, `"size_limit": 1`)).contains("4 to 125 words")
  expect reason_for(good.replace("taktwerk-1", "taktwerk-2"))
    == "It's from another version of Taktwerk."
  expect reason_for(good.replace(`"address": 108`, `"address": 107`)).contains("forbidden range")
}

test "an earlier export opens with nothing hidden, and the loads that it had" {
  text = earlier_export.utf8_lossy()
  opened = read_bundle(text)
  expect opened.project == sample().project
  expect not opened.project.widgets().any(it => it.is_hidden)
  expect json.decode<Bundle>(write_bundle(opened)).reading_plan
    == json.decode<Bundle>(text).reading_plan
}

test "a scale's ends are exported exactly" (quantity: Quantity) {
  var layout = small_project()
  layout.screens[0].widgets[2].content = :meter(Meter { style: :gauge, quantity })
  expect read_bundle(write_bundle(accepted(layout))).project == layout
}
