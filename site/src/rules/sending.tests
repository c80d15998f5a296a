// The order on the line is compared with a slow, plain version of the owner's rules. That keeps
// nothing but the turns so far, and calls nothing of the schedule's.
import ./checked { Checked }
import ./estimate { PlanWithValues, estimate }
import ./fixtures { accepted, one_of_each_verdict, two_busy_screens }
import ./link { Link }
import ./project { Alarm, Project }
import ./rate { Rate }
import ./requests { Request }
import ./sample { sample }
import ./schedule { Exchange }
import ./simulation { Simulation }
import ./values { Value }

// A time for which one plan is open.
data Stay { checked: Checked, planned: PlanWithValues, ms: Int }

fn stay_on(screen_index: Size, checked: Checked, ms: Int) -> Stay {
  Stay { checked, planned: estimate(checked, screen_index), ms }
}

fn reads(request: Request, alarm: Value) -> Bool {
  request.span.start <= alarm.span.start < request.span.end
}

// The first of the request's periods that's later than the one in which it was last sent.
fn next_period(request: Request, turns: [Exchange], began_us: Int) -> (Int, Int) {
  period_us = request.rate.period_ms * 1000
  var from_us = began_us
  if turns.last_where(it => it.request == request) is some(last) {
    while from_us <= last.start_us { from_us += period_us }
  }

  (from_us, from_us + period_us)
}

// Each alarm comes with the time at which the preview began to watch it.
fn for_an_overdue_alarm(
  plan: [Request],
  alarms: [(Value, Int)],
  turns: [Exchange],
  now_us: Int,
) -> Request? {
  var overdue = List<(Int, Int)>()
  for (alarm, watched_us) in alarms {
    answered_us = turns.last_where(it => reads(it.request, alarm))?.end_us else 0
    since_us = max(watched_us, answered_us)
    if now_us - since_us < 2000 * alarm.rate.period_ms { continue }
    for index, request in plan {
      if reads(request, alarm) and request.rate.period_ms <= alarm.rate.period_ms {
        overdue.push((since_us, index))
      }
    }
  }

  plan[(try overdue.min()).1]
}

// Gives the turns that have ended when the tour does.
fn modeled_turns(tour: [Stay], heeds_alarms: Bool = true) -> List<Exchange> {
  var turns = List<Exchange>(), alarms = List<(Value, Int)>(), opened_us = 0
  for stay in tour {
    (plan, link) = (stay.planned.plan.requests, stay.checked.project.link)
    alarms = stay.planned.values.filter(it => it.is_alarm and heeds_alarms).map(alarm => {
      known = alarms.first_where(((it, _)) => it.span == alarm.span and it.kind == alarm.kind)
      (alarm, known?.1 else opened_us)
    })

    began_us = max(opened_us, turns.last()?.end_us else 0)
    var now_us = began_us
    while now_us < opened_us + stay.ms * 1000 {
      due = plan.filter(it => next_period(it, turns, began_us).0 <= now_us)
      nearest = due.min_by(it => next_period(it, turns, began_us).1)
      request = (for_an_overdue_alarm(plan, alarms, turns, now_us) else nearest) else {
        now_us += 50_000 - (now_us - began_us) % 50_000  // Every period is a multiple of this.
        continue
      }

      end_us = now_us + link.time_us(request.span.size())
      is_late = end_us > next_period(request, turns, began_us).1
      turns.push(Exchange { request, start_us: now_us, end_us, is_late })
      now_us = end_us
    }

    opened_us += stay.ms * 1000
  }

  turns.filter(it => it.end_us <= opened_us)
}

fn previewed_turns(tour: [Stay]) -> List<Exchange> {
  var simulation = Simulation(tour[0].checked, tour[0].planned), turns = List<Exchange>()
  for stay in tour {
    simulation.follow(stay.checked, stay.planned)

    // The preview remembers two seconds of traffic.
    for passed_ms in 0..stay.ms by 1000 {
      from_us = simulation.now_ms * 1000
      simulation.advance(min(stay.ms - passed_ms, 1000))
      turns.append(simulation.traffic.filter(it => it.end_us > from_us))
    }
  }

  turns
}

// Gives the first pair that differs, which is easier to read than both lists.
fn first_difference(turns: [Exchange], others: [Exchange]) -> (Exchange?, Exchange?)? {
  for index in 0..max(turns.size, others.size) {
    if turns.get(index) != others.get(index) { return (turns.get(index), others.get(index)) }
  }

  none
}

fn turns_while_touching(project: Project, every_ms: Int) -> List<Exchange> {
  checked = accepted(project)
  previewed_turns(List.filled_by(9000 / every_ms, i => stay_on(i % 2, checked, every_ms)))
}

test "an alarm is read each time that it's overdue, however often the screen changes" {
  turns = turns_while_touching(two_busy_screens(), each(1000, 50))
  expect turns.filter(it => it.request.span.start == 500).map(it => (it.start_us, it.end_us))
    == [(4_101_580, 4_218_768), (8_320_348, 8_437_536)]
}

test "alarms that have waited equally long go in the plan's order, with nothing between them" {
  var project = two_busy_screens()
  project.alarms.insert(each(0, 1), Alarm { id: 41, message: "Hot", address: 900, bit: 0 })
  turns = turns_while_touching(project, 1000).filter(it => it.request.span.start >= 500)
  expect turns[..2].map(it => (it.request.span.start, it.end_us))
    == [(500, 4_218_768), (900, 4_335_956)]
}

type Plant = bottling | verdicts | busy

fn project_of(plant: Plant, link: Link, alarm_rate: Rate) -> Project {
  project = match plant {
    :bottling => sample().project
    :verdicts => one_of_each_verdict()
    :busy => two_busy_screens()
  }

  Project { ..project, link, alarm_rate }
}

type Length = Int where 0 <= it <= 1500
type Word = Int where 498 <= it <= 502
type Change = nothing | add_alarm(Word) | delete_alarm | alarm_rate(Rate) | link(Link)
data Visit { change: Change, screen: u8, ms: Length }

fn apply(edit project: Project, change: Change) {
  match change {
    :nothing => {}
    :add_alarm(address) =>
      project.alarms.push(Alarm { id: project.unused_id(), message: "A", address, bit: 5 })
    :delete_alarm => if not project.alarms.is_empty() { _ = project.alarms.remove(0) }
    :alarm_rate(rate) => project.alarm_rate = rate
    :link(link) => project.link = link
  }
}

test "the preview keeps the order, whichever screens are visited and edits are made" (
  plant: Plant,
  link: Link,
  alarm_rate: Rate,
  visits: [Visit; 10],
) {
  set_time_limit(120s)
  var project = project_of(plant, link, alarm_rate), tour = List<Stay>()
  for visit in visits {
    apply(edit project, visit.change)
    tour.push(stay_on(visit.screen % project.screens.size, accepted(project), visit.ms))
  }

  expect first_difference(previewed_turns(tour), modeled_turns(tour)) is none
}

// This is the harm, whatever the order is. Once it's overdue, an alarm has to wait for one exchange
// that's under way, for each other alarm at most once, and for its own answer.
test "no tour of the screens keeps an alarm from being read" (
  plant: Plant,
  link: Link,
  alarm_rate: Rate,
  lengths: [Length; 3],
) {
  set_time_limit(120s)
  checked = accepted(project_of(plant, link, alarm_rate))
  stays = List.filled_by(3, i => stay_on(i % checked.project.screens.size, checked, lengths[i]))
  tour = List.filled_by(30, i => copy stays[i % 3])
  turns = previewed_turns(tour)
  alarms = checked.values.filter(it => it.is_alarm)
  longest_us = link.time_us(checked.project.controller.size_limit)
  for alarm in alarms {
    answers = turns.filter(it => reads(it.request, alarm)).map(it => it.end_us)
    var since_us = 0
    for until_us in answers + [tour.sum(it => it.ms) * 1000] {
      expect until_us - since_us <= 2000 * alarm_rate.period_ms + (alarms.size + 1) * longest_us
      since_us = until_us
    }
  }
}

test "a screen's drawing keeps the order, and a fresh or tight one goes by its deadlines alone" (
  plant: Plant,
  link: Link,
  alarm_rate: Rate,
  screen: u8,
) {
  set_time_limit(120s)
  checked = accepted(project_of(plant, link, alarm_rate))
  stay = stay_on(screen % checked.project.screens.size, checked, 10_000)
  drawn = stay.planned.plan.exchanges.filter(it => it.end_us <= 10_000_000)
  expect first_difference(drawn, modeled_turns([stay])) is none
  if stay.planned.plan.verdict.is_fresh {
    tour = [Stay { ..stay, ms: 25_000 }]
    expect first_difference(previewed_turns(tour), modeled_turns(tour, heeds_alarms: false)) is none
  }
}

test "each of the sample's screens goes by its deadlines alone for a minute" {
  set_time_limit(120s)
  (screen, load, verdict) =
    each((0, "46.7%", "Fresh"), (1, "114.8%", "Overloaded"), (2, "41.6%", "Fresh"))
  tour = [stay_on(screen, sample(), 60_000)]
  expect link.percent(tour[0].planned.plan.busy_us) == load
    and tour[0].planned.plan.verdict.label == verdict
  expect first_difference(previewed_turns(tour), modeled_turns(tour, heeds_alarms: false)) is none
}
