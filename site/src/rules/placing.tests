import ./fixtures { checked_small_project, gauge }
import ./project { Motor }

expect unused_name("Gauge", ["Gauge 1", "Gauge 3"]) == "Gauge 2"

test "free words avoid values, forbidden zones and the end of the memory" {
  checked = checked_small_project()
  expect free_words(checked, 1, 100) == 103
  expect free_words(checked, 2, 100) == 109
  expect free_words(checked, 2, 4095) == 1
  expect free_words(checked, 4000, 0) is none
}

test "a motor is given room for its whole block" {
  checked = checked_small_project()
  var screen = copy checked.project.screens[1]
  screen.widgets[0].address = 196
  motor = blank_widget(checked.project, :motor(Motor { block_id: 30 }))
  expect free_address(checked, screen, motor) == 205
  expect free_address(checked, screen, blank_widget(checked.project, gauge(:float64))) == 196
}

test "a new frame takes the first gap that's large enough" {
  screen = checked_small_project().project.screens[0]
  expect free_frame(screen, Frame { x: 0, y: 0, width: 18, height: 5 })?.x == 30
  expect free_frame(screen, Frame { x: 0, y: 0, width: 19, height: 5 })?.y == 10
  expect free_frame(screen, Frame { x: 0, y: 0, width: 19, height: 17 }) is none
}
