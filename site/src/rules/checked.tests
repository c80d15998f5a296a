import ./fixtures { answer_to, drive_type, gauge, small_project, tag }
import ./project { TagType }

test "a value may share all of another's words, but not some of them" {
  expect answer_to(small_project(), it => it.screens[0].widgets[2].address = 102) == "accepted"
  expect answer_to(small_project(), it => it.screens[0].widgets[0].address = 201) == "accepted"
  expect answer_to(small_project(), it => it.screens[0].widgets[1].address = 101)
    == "“Burner” at 101 would split “Pressure” at 100–101."
  expect answer_to(small_project(), it => it.alarms[0].address = 204)
    == "“Door open” at 204 would split “Pump: Hours” at 203–204."
}

test "no word of a value may be forbidden, or beyond the memory" {
  expect answer_to(small_project(), it => it.screens[0].widgets[0].address = 103)
    == "“Pressure” at 103–104 would be in the forbidden range 104–107."
  expect answer_to(small_project(), it => it.screens[1].widgets[0].address = 4091) == "accepted"
  expect answer_to(small_project(), it => it.screens[1].widgets[0].address = 4092)
    == "“Pump: Hours” at 4095–4096 would run past the last word, 4095."
}

test "a project needs a screen, its motors' blocks and distinct ids" {
  expect answer_to(small_project(), it => it.screens.clear())
    == "A project needs at least one screen."
  expect answer_to(small_project(), it => it.blocks.clear())
    == "“Pump” would be left without its motor block."
  for id in [10, 0, Int.max_value()] {
    expect answer_to(small_project(), it => it.alarms[0].id = id)
      == "Everything needs an id of its own, from 1 to 999,999,999."
  }
}

test "screens, widgets, blocks, parts and alarms can't share an id" {
  for id in [1, 2, 12, 20, 30, 34] {
    expect answer_to(small_project(), it => it.alarms[0].id = id)
      .starts_with("Everything needs an id")
  }

  expect answer_to(small_project(), it => it.alarms[0].id = 999_999_999) == "accepted"
}

test "the thousandth value is the last" {
  for (extra, expected) in [(992, "accepted"), (993, "The panel has room for 1,000 values.")] {
    gauges = List.filled_by(extra, i => fixtures.widget(100 + i, "G", 500 + i, :s1, gauge(:int16)))
    expect answer_to(small_project(), it => it.screens[0].widgets.extend(gauges)) == expected
  }
}

fn answer_to_tags(tags: [(Text, memory.Address, TagType)]) -> Text {
  answer_to(
    small_project(),
    it => it.tags = List.filled_by(tags.size, i => tag(500 + i, tags[i].0, tags[i].1, tags[i].2)),
  )
}

test "a tag may be forbidden or share all of another's words, but not some of them" {
  float = TagType.number(:float32)
  expect answer_to_tags([("A", 104, float), ("B", 104, :number(:int32)), ("C", 100, float)])
    == "accepted"
  expect answer_to_tags([("A", 101, :bit(0))])
    == "“Pressure” at 100–101 would lie partly on “A” (a tag) at 101."
  expect answer_to_tags([("A", 300, float), ("B", 301, float)])
    == "“A” (a tag) at 300–301 would lie partly on “B” (a tag) at 301–302."
  expect answer_to_tags([("A", 4094, float)]) == "accepted"
  expect answer_to_tags([("A", 4095, float)])
    == "The tag “A” at 4095–4096 would run past the last word, 4095."
}

test "a motor tag counts as its block's parts" {
  expect answer_to_tags([("M", 300, drive_type), ("A", 303, :number(:int32))]) == "accepted"
  expect answer_to_tags([("M", 300, drive_type), ("A", 304, :bit(0))])
    == "“M” (a tag) at 303–304 would lie partly on “A” (a tag) at 304."
  expect answer_to_tags([("M", 4092, drive_type)]).contains("4095–4096 would run past")
  expect answer_to_tags([("M", 300, :motor(project.Motor { block_id: 7 }))])
    == "The tag “M” would be left without its motor block."
}

test "a tag's name is trimmed, not empty and unique ignoring case, and its id is its own" {
  expect answer_to_tags([(each("", " ", " A", "A\u{a0}"), 0, :bit(0))]).contains("can't be blank")
  expect answer_to_tags([("Füller", 0, :bit(0)), ("FÜLLER", 1, :bit(0))])
    == "Two tags would be named “FÜLLER”, ignoring case."
  expect answer_to_tags([("Füller", 0, :bit(0)), ("Fuller", 0, :bit(0))]) == "accepted"
  expect answer_to(small_project(), it => it.tags.push(tag(10, "A", 0, :bit(0))))
    .starts_with("Everything needs an id")
}

test "the two thousandth tag is the last" {
  for (count, expected) in [(2000, "accepted"), (2001, "A project holds 2,000 tags at most.")] {
    expect answer_to(
      small_project(),
      it => it.tags = List.filled_by(count, i => tag(500 + i, "T{i}", 2000 + i, :bit(0))),
    ) == expected
  }
}
