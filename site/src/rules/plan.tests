import ./fixtures { accepted, checked_small_project }
import ./sample { sample }

fn plan_of(screen_index: Size) -> List<Text> {
  checked = checked_small_project()
  plan_for(demand_of(checked, checked.project.screens[screen_index])).requests
    .map(it => "{it.span.text()} at {it.rate.label}")
}

test "a screen's plan has its own values, the alarms, and the fault of a motor that's elsewhere" {
  expect plan_of(0) == ["0 at 1 s", "100–102 at 250 ms", "108 at 2 s", "200 at 1 s"]
}

test "a move makes no difference to any screen's demand" {
  var moved = sample().project
  moved.screens[0].widgets[0].frame.y = 9
  expect all_demands(accepted(moved)) == all_demands(sample())
}

test "the screens' order, and a motor's name and rate, leave other screens' demands alone" {
  var project = sample().project
  edit motor = project.screens[0].widgets[7]
  (motor.name, motor.rate) = ("Corker", :ms100)
  project.screens.reverse()
  (before, after) = (all_demands(sample()), all_demands(accepted(project)).reversed())
  expect after[0] != before[0] and after[1..] == before[1..]
}

test "a motor's parts are read from its base, each at its own rate" {
  expect plan_of(1) == ["0 at 1 s", "200–202 at 500 ms", "203–204 at 10 s"]
}
