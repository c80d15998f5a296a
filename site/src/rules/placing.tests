import ./fixtures { accepted, checked_small_project, gauge, small_project, with_unused_tags }
import ./memory { Zone }
import ./model { is_sound }
import ./project { Motor, Part }

test "a motor is given room for its whole block" {
  checked = checked_small_project()
  var screen = copy checked.project.screens[1]
  screen.widgets[0].address = 196
  motor = blank_widget(checked.project, :motor(Motor { block_id: 30 }))
  expect free_address(checked, screen, motor) == 205
  expect free_address(checked, screen, blank_widget(checked.project, gauge(:float64))) == 196
}

type Near = Int where 0 <= it <= 40

// Only three short runs of words are left, so that there's often just one place, or none.
test "a motor gets an address just when there's one at which it can be read" (
  offsets: [Near; 2],
  runs: [(Near, Near); 3],
) {
  var project = Project { ..small_project(), alarms: [] }
  project.screens = [Screen { id: 1, name: "Rig" }]
  project.blocks[0].parts = [
    Part { id: 31, name: "Running", offset: offsets[0], role: :state(0) },
    Part { id: 32, name: "Fault", offset: offsets[1], role: :alarm(1) },
  ]
  project.controller.forbidden = [Zone { first: 50, last: 4095, reason: "" }]
  for word in 0..50 {
    if not runs.any(((start, size)) => start <= word < start + size % 4) {
      project.controller.forbidden.push(Zone { first: word, last: word, reason: "" })
    }
  }

  motor = blank_widget(project, :motor(Motor { block_id: 30 }))
  if free_address(accepted(project), project.screens[0], motor) is some(address) {
    expect is_sound(with_widget(project, Widget { ..motor, address }))
  } else {
    for address in 0..50 {
      expect not is_sound(with_widget(project, Widget { ..motor, address }))
    }
  }
}

fn with_widget(project: Project, take widget: Widget) -> Project {
  var changed = copy project
  changed.screens[0].widgets.push(widget)
  changed
}

test "a new frame takes the first gap that's large enough" {
  screen = checked_small_project().project.screens[0]
  expect free_frame(screen, Frame { x: 0, y: 0, width: 18, height: 5 })?.x == 30
  expect free_frame(screen, Frame { x: 0, y: 0, width: 19, height: 5 })?.y == 10
  expect free_frame(screen, Frame { x: 0, y: 0, width: 19, height: 17 }) is none
}

test "a new widget keeps clear of tags" {
  project = with_unused_tags()
  new_gauge = blank_widget(project, gauge(:int16))
  expect free_address(accepted(project), project.screens[0], new_gauge) == 117
}
