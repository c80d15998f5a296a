// The panel at work. A value only changes when a request that covers it is answered, so what's
// seen is what the plan would really deliver.
import ./checked { Checked }
import ./estimate { Estimate }
import ./machine { Machine, Point, point_of }
import ./reading { Reading, Sample, trend_ms }
import ./schedule { Exchange, Line }
import ./values { Value }

// A stale mark stays this long after the value has caught up, so that it can be seen.
const stale_mark_ms = 1500

// How much of the line's traffic is remembered.
pub const traffic_us = 2_000_000

data Watch { value: Value, samples: List<Sample> }

pub type Simulation {
  pub readonly now_ms: Int = 0,
  pub readonly machine: Machine,
  pub readonly traffic: List<Exchange> = [],
  line: Line,
  in_flight: Exchange? = none,
  plan_began_ms: Int = 0,
  watches: Map<Point, Watch> = Map(),
}

pub fn Simulation.new(checked: Checked, plan: Estimate) -> Simulation {
  claim result.line.requests() == plan.requests and result.line.connection() == checked.project.link

  var simulation = Simulation {
    machine: Machine(checked.values),
    line: Line([], checked.project.link),
  }

  simulation.follow(checked, plan)
  simulation
}

// Changes to another plan, as when another screen is opened. Values that both have are kept.
pub fn Simulation.follow(edit self, checked: Checked, plan: Estimate) {
  claim @line.requests() == plan.requests and @line.connection() == checked.project.link

  var machine = Machine(checked.values)
  for alarm in checked.values.filter(it => it.is_alarm) {
    machine.set_tripped(alarm, @machine.is_tripped(alarm))
  }

  earlier = replace(edit @watches, Map())
  for value in plan.values {
    @watches[point_of(value)] = Watch {
      value,
      samples: earlier.get(point_of(value))?.samples else [],
    }
  }

  @machine = machine
  @plan_began_ms = @now_ms
  @line = Line(plan.requests, checked.project.link, start_us: @now_ms * 1000)
  @in_flight = @line.send_next()
}

pub fn Simulation.set_tripped(edit self, alarm: Value, is_tripped: Bool) {
  @machine.set_tripped(alarm, is_tripped)
}

pub fn Simulation.advance(edit self, elapsed_ms: Int) {
  claim @line.requests() == old @line.requests() and @line.connection() == old @line.connection()

  @now_ms += elapsed_ms
  now_us = @now_ms * 1000
  while @in_flight is some(exchange) and exchange.end_us <= now_us {
    @receive(copy exchange)
    @in_flight = @line.send_next()
  }

  @traffic.retain(exchange => exchange.end_us > now_us - traffic_us)
}

fn Simulation.receive(edit self, exchange: Exchange) {
  at_ms = exchange.end_us / 1000
  for _, edit watch in @watches {
    if not exchange.request.span.contains(watch.value.span) { continue }
    watch.samples.push(Sample { at_ms, number: @machine.read(watch.value, at_ms) })

    // One sample is kept beyond the trend's left edge, so that its line reaches the edge.
    while watch.samples.size > 1 and watch.samples[1].at_ms <= at_ms - trend_ms {
      _ = watch.samples.remove(0)
    }
  }

  @traffic.push(exchange)
}

pub fn Simulation.reading(self, value: Value) -> Reading {
  samples = @watches.get(point_of(value))?.samples else []
  Reading {
    value,
    now_ms: @now_ms,
    is_stale: @has_missed_a_turn(value.rate.period_ms, samples),
    samples,
  }
}

// Whether one of the value's periods has lately gone by without an answer. They're counted from
// the start of the plan, as the schedule's are.
fn Simulation.has_missed_a_turn(self, period_ms: Int, samples: [Sample]) -> Bool {
  // A new plan starts the count again, but an answer this old has missed a period by any count.
  if samples.last() is some(newest) and @now_ms - newest.at_ms > 2 * period_ms { return true }

  var later_turn = @turn_at(@now_ms, period_ms)
  for sample in reverse samples {
    if sample.at_ms <= @plan_began_ms { break }
    turn = @turn_at(sample.at_ms, period_ms)
    if later_turn > turn + 1 { return true }
    if sample.at_ms < @now_ms - stale_mark_ms { return false }
    later_turn = turn
  }

  later_turn > 1
}

// The first period is turn 1, and an answer at its very end still counts.
fn Simulation.turn_at(self, at_ms: Int, period_ms: Int) -> Int {
  (at_ms - @plan_began_ms).ceil_div(period_ms)
}
