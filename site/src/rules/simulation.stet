// The panel at work. A value only changes when a request that covers it is answered, so what's
// seen is what the plan would really deliver.
import ./checked { Checked }
import ./estimate { PlanWithValues }
import ./machine { Machine, Point, point_of }
import ./reading { Reading, Sample, trend_ms }
import ./schedule { Exchange, Line, WatchedAlarm }
import ./values { Value }

// A stale mark stays this long after the value has caught up, so that it can be seen.
const stale_mark_ms = 1500

// How much of the line's traffic is remembered.
pub const traffic_us = 2_000_000

// `since_us` is the time of the newest answer, or until there is one, when the watch began. While
// a bit is on, `raised_us` is the time of the answer that turned it on, which outlasts its sample.
data Watch { value: Value, samples: List<Sample>, since_us: Int, raised_us: Int? }

pub type Simulation {
  pub readonly now_ms: Int = 0,
  pub readonly machine: Machine,
  pub readonly traffic: List<Exchange> = [],
  line: Line,
  in_flight: Exchange? = none,
  plan_began_ms: Int = 0,
  watches: Map<Point, Watch> = Map(),
}

pub fn Simulation.new(checked: Checked, planned: PlanWithValues) -> Simulation {
  claim result.line.requests() == planned.plan.requests
    and result.line.connection() == checked.project.link

  var simulation = Simulation {
    machine: Machine(checked.values),
    line: Line([], checked.project.link),
  }

  simulation.follow(checked, planned)
  simulation
}

// Changes to another plan, as when another screen is opened. Values that both have are kept, and
// its periods begin once any exchange that's under way has ended.
pub fn Simulation.follow(edit self, checked: Checked, planned: PlanWithValues) {
  claim @line.requests() == planned.plan.requests and @line.connection() == checked.project.link

  var machine = Machine(checked.values)
  for alarm in checked.values.filter(it => it.is_alarm) {
    machine.set_tripped(alarm, @machine.is_tripped(alarm))
  }

  earlier = replace(edit @watches, Map())
  for value in planned.values {
    kept: read Watch? = earlier.get(point_of(value))
    @watches[point_of(value)] = Watch {
      value,
      samples: kept?.samples else [],
      since_us: kept?.since_us else (@now_ms * 1000),
      raised_us: kept?.raised_us,
    }
  }

  alarms = planned.values.filter(it => it.is_alarm).map(alarm => @once_free(alarm))
  start_us = @in_flight?.end_us else (@now_ms * 1000)
  @machine = machine
  @plan_began_ms = start_us / 1000
  @line = Line(planned.plan.requests, checked.project.link, alarms: alarms, start_us: start_us)
}

// The alarm as it will be when the line comes free.
fn Simulation.once_free(self, alarm: Value) -> WatchedAlarm {
  since_us = if @in_flight is some(exchange) and exchange.request.span.contains(alarm.span) {
    exchange.end_us
  } else {
    @watches[point_of(alarm)].since_us
  }

  WatchedAlarm { need: alarm.need(), since_us }
}

pub fn Simulation.set_tripped(edit self, alarm: Value, is_tripped: Bool) {
  @machine.set_tripped(alarm, is_tripped)
}

pub fn Simulation.advance(edit self, elapsed_ms: Int) {
  claim @line.requests() == old @line.requests() and @line.connection() == old @line.connection()

  @now_ms += elapsed_ms
  now_us = @now_ms * 1000
  if @in_flight is none { @in_flight = send_before(edit @line, now_us) }
  while @in_flight is some(exchange) and exchange.end_us <= now_us {
    @receive(copy exchange)
    @in_flight = send_before(edit @line, now_us)
  }

  @traffic.retain(exchange => exchange.end_us > now_us - traffic_us)
}

// Nothing is sent ahead of its time, since the plan may have changed by then.
fn send_before(edit line: Line, now_us: Int) -> Exchange? {
  start_us = try line.next_start_us()
  if start_us < now_us { line.send_next() } else { none }
}

fn Simulation.receive(edit self, exchange: Exchange) {
  at_ms = exchange.end_us / 1000
  for _, edit watch in @watches {
    if not exchange.request.span.contains(watch.value.span) { continue }
    watch.since_us = exchange.end_us
    number = @machine.read(watch.value, at_ms)
    watch.samples.push(Sample { at_ms, number })
    watch.raised_us = if number == 1.0 { watch.raised_us else exchange.end_us } else { none }

    // One sample is kept beyond the trend's left edge, so that its line reaches the edge.
    while watch.samples.size > 1 and watch.samples[1].at_ms <= at_ms - trend_ms {
      _ = watch.samples.remove(0)
    }
  }

  @traffic.push(exchange)
}

pub fn Simulation.reading(self, value: Value) -> Reading {
  samples = @watches.get(point_of(value))?.samples else []
  Reading {
    value,
    now_ms: @now_ms,
    is_stale: @has_missed_a_turn(value.rate.period_ms, samples),
    samples,
  }
}

// Those of the alarms that the panel last read as raised, newest first. Those that one answer
// raised keep their order.
pub fn Simulation.raised(self, alarms: [Value]) -> List<Value> {
  claim is_permutation(result, alarms.filter(alarm => @reading(alarm).is_on()))

  alarms.filter(alarm => @reading(alarm).is_on()).sorted_by(alarm => -@raised_us(alarm))
}

fn Simulation.raised_us(self, alarm: Value) -> Int {
  @watches[point_of(alarm)].raised_us else panic("an answer raised it")
}

// Whether one of the value's periods has lately gone by without an answer. They're counted from
// the start of the plan, as the schedule's are.
fn Simulation.has_missed_a_turn(self, period_ms: Int, samples: [Sample]) -> Bool {
  // A new plan starts the count again, but an answer this old has missed a period by any count.
  if samples.last() is some(newest) and @now_ms - newest.at_ms > 2 * period_ms { return true }

  var later_turn = @turn_at(@now_ms, period_ms)
  for sample in reverse samples {
    if sample.at_ms <= @plan_began_ms { break }
    turn = @turn_at(sample.at_ms, period_ms)
    if later_turn > turn + 1 { return true }
    if sample.at_ms < @now_ms - stale_mark_ms { return false }
    later_turn = turn
  }

  later_turn > 1
}

// The first period is turn 1, and an answer at its very end still counts.
fn Simulation.turn_at(self, at_ms: Int, period_ms: Int) -> Int {
  (at_ms - @plan_began_ms).ceil_div(period_ms)
}
