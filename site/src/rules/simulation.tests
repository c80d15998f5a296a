import ./estimate { estimate }
import ./fixtures { accepted, checked_small_project, far_apart, one_of_each_verdict }
import ./link { Link }
import ./project { Project }
import ./rate { Rate }
import ./sample { sample }

test "a value is unknown until its request is answered, and then holds until the next" {
  checked = checked_small_project()
  pressure = checked.values[1]
  var simulation = Simulation(checked, estimate(checked, 0))
  simulation.advance(20)
  expect simulation.reading(pressure).number() is none
  simulation.advance(240)
  expect simulation.reading(pressure).number() == simulation.machine.read(pressure, 20)
  simulation.advance(300)
  expect simulation.reading(pressure).samples.map(it => it.at_ms) == [20, 270, 520]
}

test "a trend keeps its last thirty seconds, and another screen's values aren't read" {
  checked = checked_small_project()
  var simulation = Simulation(checked, estimate(checked, 0))
  simulation.advance(60_000)
  expect simulation.reading(checked.values[1]).samples.size == 121
  simulation.follow(checked, estimate(checked, 1))
  simulation.advance(1000)
  expect simulation.reading(checked.values[1]).samples.is_empty()
}

// The alarm's exchange is under way until 5,039.48 ms.
test "a later plan starts when the line comes free, and isn't blamed for the time before" {
  checked = checked_small_project()
  pressure = checked.values[1]
  var simulation = Simulation(checked, estimate(checked, 1))
  (change_ms, answers) = each((5030, [5060, 5310]), (5045, [5065, 5315]))
  simulation.advance(change_ms)
  simulation.follow(checked, estimate(checked, 0))
  simulation.advance(300)
  expect simulation.reading(pressure).samples.map(it => it.at_ms) == answers
  expect not simulation.reading(pressure).is_stale
}

fn is_stale_at(now_ms: Int, checked: Checked, screen_index: Size) -> Bool {
  planned = estimate(checked, screen_index)
  var simulation = Simulation(checked, planned)
  simulation.advance(now_ms)
  planned.values.any(value => simulation.reading(value).is_stale)
}

test "a value is stale as soon as one of its periods has passed with no answer" {
  // Its first answer comes at 234 ms.
  unanswered = accepted(far_apart(200, [(:int16, :ms100)]))
  expect [100, 101].map(now_ms => is_stale_at(now_ms, unanswered, 0)) == [false, true]

  // It's answered at 76 and 229 ms, and in every period once the slow requests are out of the way.
  held_up = accepted(one_of_each_verdict())
  expect [200, 201, 1500, 3000].map(now_ms => is_stale_at(now_ms, held_up, 2))
    == [false, true, true, false]
}

fn ever_goes_stale(checked: Checked, planned: PlanWithValues) -> Bool {
  var simulation = Simulation(checked, planned)
  for _ in 0..50 {
    simulation.advance(430)
    if planned.values.any(value => simulation.reading(value).is_stale) { return true }
  }

  false
}

test "the sample's overloaded screen goes stale" {
  expect ever_goes_stale(sample(), estimate(sample(), 1))
}

test "nothing goes stale on a screen that's called fresh" (link: Link, which: u8) {
  set_time_limit(120s)
  checked = accepted(Project { ..sample().project, link })
  planned = estimate(checked, which % 3)
  if planned.plan.verdict.is_fresh { expect not ever_goes_stale(checked, planned) }
}

type Stay = Int where 0 <= it <= 1500
data Visit { screen: u8, stay_ms: Stay }

// However its periods are counted, an answer that's over two of them old has missed a whole one.
test "an old answer is never shown as current, whichever screens are visited" (
  link: Link,
  alarm_rate: Rate,
  visits: [Visit; 12],
) {
  set_time_limit(120s)
  checked = accepted(Project { ..sample().project, link, alarm_rate })
  plans = List.filled_by(3, index => estimate(checked, index))
  var simulation = Simulation(checked, plans[0])
  for visit in visits {
    planned = plans[visit.screen % 3]
    simulation.follow(checked, planned)
    simulation.advance(visit.stay_ms)
    for value in planned.values {
      reading = simulation.reading(value)
      newest = reading.samples.last() else continue
      if simulation.now_ms - newest.at_ms > 2 * value.rate.period_ms { expect reading.is_stale }
    }
  }
}

// A long stay outlasts the samples that are kept.
type Move = trip(u8) | clear(u8) | touch(u8) | stay(Stay) | long_stay

// The model goes through each alarm's answers, and notes when it turns from clear to raised.
test "the raised alarms are newest first, and otherwise in the project's order" (
  link: Link,
  alarm_rate: Rate,
  moves: [Move; 24],
) {
  set_time_limit(120s)
  checked = accepted(Project { ..sample().project, link, alarm_rate })
  plans = List.filled_by(3, index => estimate(checked, index))
  alarms = checked.values.filter(it => it.is_alarm)
  var simulation = Simulation(checked, plans[0])
  var raised_ms = Map<Int, Int>(), seen_ms = Map<Int, Int>()
  for move in moves {
    match move {
      :trip(which) => simulation.set_tripped(alarms[which % alarms.size], true)
      :clear(which) => simulation.set_tripped(alarms[which % alarms.size], false)
      :touch(screen) => simulation.follow(checked, plans[screen % 3])
      :stay(stay_ms) => simulation.advance(stay_ms)
      :long_stay => simulation.advance(16_000)
    }

    for at, alarm in alarms {
      for answer in simulation.reading(alarm).samples {
        if answer.at_ms <= (seen_ms.get(at) else -1) { continue }
        seen_ms[at] = answer.at_ms
        if answer.number == 0.0 {
          _ = raised_ms.swap_remove(at)
        } else if not raised_ms.has(at) {
          raised_ms[at] = answer.at_ms
        }
      }
    }

    in_order = raised_ms.keys().sorted_by(at => (-raised_ms[at], at))
    expect simulation.raised(alarms).map(it => it.name()) == in_order.map(at => alarms[at].name())
  }
}
