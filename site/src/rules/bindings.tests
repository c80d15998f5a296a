import ./checked { check }
import ./fixtures { answer_to, bound_project, drive_type, small_project, tag }
import ./project { Block, Motor }

test "whatever is bound takes its tag's address and type, and keeps the rest" {
  var moved = bound_project()
  moved.blocks.push(Block { id: 60, name: "Starter" })
  moved.screens[0].widgets[1].content = :lamp(Lamp { bit: 0, color: :red })
  moved.tags = [
    tag(50, "P", 300, :number(:float64)),
    tag(51, "B", 310, :bit(5)),
    tag(52, "M", 320, :motor(Motor { block_id: 60 })),
    tag(53, "D", 330, :bit(9)),
  ]

  var expected = copy moved
  edit boiler = expected.screens[0].widgets
  (boiler[0].address, boiler[0].content) = (300, fixtures.gauge(:float64))
  (boiler[1].address, boiler[1].content) = (310, :lamp(Lamp { bit: 5, color: :red }))
  edit pump = expected.screens[1].widgets[0]
  (pump.address, pump.content) = (320, :motor(Motor { block_id: 60 }))
  (expected.alarms[0].address, expected.alarms[0].bit) = (330, 9)
  expect check(follow_tags(moved)).project == expected
  expect check(moved) fails :differs_from_tag("Pressure", "P")
}

test "a tag in use can't go, or get a type that its user can't show" {
  for index, user in ["Pressure", "Burner", "Pump", "Door open"] {
    expect answer_to(bound_project(), it => _ = it.tags.remove(index))
      == "“{user}” would be left without the tag that it's bound to."
  }

  expect answer_to(bound_project(), it => it.tags[0].tag_type = drive_type)
    == "“Pressure” is bound to “P”, and can't show the type “Motor: Drive”."
  expect answer_to(bound_project(), it => it.tags[2].tag_type = :bit(0))
    .starts_with("“Pump” is bound")
  expect answer_to(bound_project(), it => it.tags[3].tag_type = :number(:int16))
    .starts_with("“Door open” is bound")
  expect answer_to(bound_project(), it => it.tags[1].address = 104).contains("forbidden range")
}

test "an address, a format or a bit that differs from the tag's is refused" {
  var project = bound_project()
  match each(0..4) {
    0 => project.screens[0].widgets[0].content = fixtures.gauge(:int32)
    1 => project.screens[1].widgets[0].address = 300
    2 => project.alarms[0].bit = 4
    else => project.alarms[0].address = 1
  }

  expect check(project) fails :differs_from_tag(_, _)
}

test "matching binds to the only tag with that address and type, and leaves what's bound" {
  expect bind_matching(Project { ..small_project(), tags: bound_project().tags }) == bound_project()

  var project = small_project()
  project.alarms[0].tag_id = 55
  project.tags = [
    tag(50, "Other format", 100, :number(:int32)),
    tag(51, "Other bit", 102, :bit(1)),
    tag(52, "Twin", 108, :number(:int16)),
    tag(53, "Other twin", 108, :number(:int16)),
    tag(54, "A motor's part", 200, :bit(0)),
    tag(55, "Door", 0, :bit(3)),
    tag(56, "Door too", 0, :bit(3)),
  ]
  expect bind_matching(project) == project
}
