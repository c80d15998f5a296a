import ./estimate { estimate }
import ./fixtures { checked_small_project }

test "slowing a widget is offered only if it saves time" {
  checked = checked_small_project()
  busy_us = estimate(checked, 0).plan.busy_us
  expect slow_down(checked, 0, 10)?.relief(busy_us)
    == Relief { rate: :ms500, saved_us: 20 * 20_886 }
  expect slow_down(checked, 0, 11)?.relief(busy_us) is none
}
