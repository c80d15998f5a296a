import ./fixtures { accepted, checked_small_project, far_apart, small_project }
import ./link { Delay, cycle_us }
import ./project { Format, Project }
import ./rate { Rate }
import ./verdict { Verdict, verdict_on }

fn plan_after(change: fn(edit Project)) -> Plan {
  var project = small_project()
  change(edit project)
  estimate(accepted(project), 0).plan
}

// A request takes 18,594 µs for one word, 19,740 for two and 20,886 for three.
test "the load is each request's time, as often as it's sent in ten seconds" {
  checked = checked_small_project()
  boiler = estimate(checked, 0)
  expect boiler.plan.busy_us == 40 * 20_886 + (10 + 10 + 5) * 18_594
  expect boiler.unmerged_us(checked.project.link) == 40 * 19_740 + (10 + 10 + 10 + 5) * 18_594
  expect boiler.plan.verdict == :fresh
}

test "the verdict worsens as the controller gets slower to answer" {
  expect plan_after(it => it.link.delay_ms = 112).verdict == :fresh
  expect plan_after(it => it.link.delay_ms = 114).verdict == :tight
  expect plan_after(it => it.link.delay_ms = 144).verdict == :overloaded
}

test "a line with time to spare is late if a fast request has to wait" {
  held_up = plan_after(it => {
    it.link.delay_ms = 58
    it.screens[0].widgets[0].rate = :ms100
  })

  expect held_up.busy_us < cycle_us and held_up.verdict == :late
}

// The six requests take 220,000 µs, and six delays.
fn six_requests(rate: Rate, delay_ms: Delay) -> Plan {
  gauges = List.filled(5, (Format.int16, rate)) + [(Format.float64, rate)]
  estimate(accepted(far_apart(delay_ms, gauges)), 0).plan
}

test "a load of exactly 80% is fresh, and anything more is tight" {
  at_the_edge = six_requests(:ms500, 30)
  expect (at_the_edge.busy_us, at_the_edge.verdict) == (8_000_000, :fresh)
  expect six_requests(:ms500, 31).verdict == :tight
  expect verdict_on(8_000_001, []) == :tight
}

test "a load of exactly 100% is tight, and anything more is overloaded" {
  at_the_edge = six_requests(:ms250, 5)
  expect (at_the_edge.busy_us, at_the_edge.verdict) == (10_000_000, :tight)
  expect six_requests(:ms250, 6).verdict == :overloaded
  expect verdict_on(10_000_001, []) == :overloaded
}

test "an answer that ends exactly at its deadline is on time" {
  gauges: List<(Format, Rate)> = [
    (:float64, :ms100), (:int16, :ms250), (:int16, :s10), (:float64, :s10), (:float64, :s10),
  ]
  at_the_edge = estimate(accepted(far_apart(6, gauges)), 0).plan
  expect at_the_edge.exchanges.any(it => it.request.rate == :ms100 and it.end_us % 100_000 == 0)
  expect at_the_edge.verdict == :fresh
  expect estimate(accepted(far_apart(7, gauges)), 0).plan.verdict == :late
}

expect Verdict.all.filter(verdict => verdict.is_fresh) == [:fresh, :tight]
