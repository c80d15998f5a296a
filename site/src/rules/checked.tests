import ./fixtures { checked_small_project, gauge, small_project }

fn verdict_on(change: fn(edit Project)) -> Text {
  var project = small_project()
  change(edit project)
  _ = check(project) catch problem { return problem.explain() }
  "accepted"
}

test "a value may share all of another's words, but not some of them" {
  expect verdict_on(it => it.screens[0].widgets[2].address = 102) == "accepted"
  expect verdict_on(it => it.screens[0].widgets[0].address = 201) == "accepted"
  expect verdict_on(it => it.screens[0].widgets[1].address = 101)
    == "“Burner” at 101 would split “Pressure” at 100–101."
  expect verdict_on(it => it.alarms[0].address = 204)
    == "“Door open” at 204 would split “Pump: Hours” at 203–204."
}

test "no word of a value may be forbidden, or beyond the memory" {
  expect verdict_on(it => it.screens[0].widgets[0].address = 103)
    == "“Pressure” at 103–104 would be in the forbidden range 104–107."
  expect verdict_on(it => it.screens[1].widgets[0].address = 4091) == "accepted"
  expect verdict_on(it => it.screens[1].widgets[0].address = 4092)
    == "“Pump: Hours” at 4095–4096 would run past the last word, 4095."
}

test "a project needs a screen, its motors' blocks and distinct ids" {
  expect verdict_on(it => it.screens.clear()) == "A project needs at least one screen."
  expect verdict_on(it => it.blocks.clear()) == "“Pump” would be left without its motor block."
  for id in [10, 0, Int.max_value()] {
    expect verdict_on(it => it.alarms[0].id = id)
      == "Everything needs an id of its own, from 1 to 999,999,999."
  }
}

test "screens, widgets, blocks, parts and alarms can't share an id" {
  for id in [1, 2, 12, 20, 30, 34] {
    expect verdict_on(it => it.alarms[0].id = id).starts_with("Everything needs an id")
  }

  expect verdict_on(it => it.alarms[0].id = 999_999_999) == "accepted"
}

test "the thousandth value is the last" {
  for (extra, expected) in [(992, "accepted"), (993, "The panel has room for 1,000 values.")] {
    gauges = List.filled_by(extra, i => fixtures.widget(100 + i, "G", 500 + i, :s1, gauge(:int16)))
    expect verdict_on(it => it.screens[0].widgets.extend(gauges)) == expected
  }
}
