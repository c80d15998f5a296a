import ./fixtures { checked_small_project, small_project }
import ./project { Project }

fn estimate_after(change: fn(edit Project)) -> Estimate {
  var project = small_project()
  change(edit project)
  estimate(check(project) catch _ { panic("the change is sound") }, 0)
}

// A request takes 18,594 µs for one word, 19,740 for two and 20,886 for three.
test "the load is each request's time, as often as it's sent in ten seconds" {
  checked = checked_small_project()
  boiler = estimate(checked, 0)
  expect boiler.busy_us == 40 * 20_886 + (10 + 10 + 5) * 18_594
  expect boiler.unmerged_us(checked.project.link) == 40 * 19_740 + (10 + 10 + 10 + 5) * 18_594
  expect boiler.verdict == :fresh
}

test "a shared request is paid for by the words a second that each value asks for" {
  checked = checked_small_project()
  expect estimate(checked, 0).shares(checked.project.link).map(it => (it.name, it.busy_us)) == [
    ("Pressure", 40 * 20_886 * 8 / 9),
    ("Alarms", 20 * 18_594),
    ("Feed", 5 * 18_594),
    ("Burner", 40 * 20_886 / 9 + 1),
  ]
}

test "the verdict worsens as the controller gets slower to answer" {
  expect estimate_after(it => it.link.delay_ms = 112).verdict == :fresh
  expect estimate_after(it => it.link.delay_ms = 114).verdict == :tight
  expect estimate_after(it => it.link.delay_ms = 144).verdict == :overloaded
}

test "a line with time to spare is late if a fast request has to wait" {
  held_up = estimate_after(it => {
    it.link.delay_ms = 58
    it.screens[0].widgets[0].rate = :ms100
  })

  expect held_up.busy_us < cycle_us and held_up.verdict == :late
}

test "slowing a widget is offered only if it saves time" {
  checked = checked_small_project()
  busy_us = estimate(checked, 0).busy_us
  expect relief(checked, 0, 10, busy_us) == Relief { rate: :ms500, saved_us: 20 * 20_886 }
  expect relief(checked, 0, 11, busy_us) is none
}
