// What a screen's plan costs on the line, and whether it keeps the values fresh.
import ./checked { Checked, check }
import ./freshness { answers_keep_values_fresh, nothing_goes_stale }
import ./link { Link, Speed, cycle_us }
import ./plan { Demand, demand_of, plan_for, plans_keep_the_rules, wanted_values }
import ./promises { keeps_the_rules }
import ./requests { Request }
import ./schedule { Exchange, answers_every_period, first_cycle, is_timetable }
import ./values { Value }

// Above this, there's little room left for a retry or for an operator's command.
const comfortable_us = cycle_us * 8 / 10

pub table Verdict | label: Str   | is_fresh: Bool {
  fresh           | "Fresh"      | true
  tight           | "Tight"      | true
  late            | "Late"       | false
  overloaded      | "Overloaded" | false
}

// The part of an estimate that follows from a screen's demand, and is slow to work out.
pub data Forecast {
  requests: List<Request>,
  size_limit: Int,
  exchanges: List<Exchange>,
  busy_us: Int,
  verdict: Verdict,
}

pub data Estimate {
  values: List<Value>,
  requests: List<Request>,
  size_limit: Int,
  exchanges: List<Exchange>,
  busy_us: Int,
  verdict: Verdict,
}

pub fn estimate(checked: Checked, screen_index: Size) -> Estimate {
  require screen_index < checked.project.screens.size
  claim keeps_the_rules(result.requests, checked.project.screens[screen_index], checked.project)

  // The preview and the shares go by these, so an alarm that was left out would never be shown.
  claim every value in checked.values {
    result.values.has(value)
      == (value.is_alarm
        or checked.project.screens[screen_index].widgets.any(
          it => it.id == value.owner_id and not it.is_hidden
        ))
  }

  // The load is each request's time, as often as it's sent in ten seconds.
  claim result.busy_us == result.requests.sum(
    request => checked.project.link.time_us(request.span.size()) * (10_000 / request.rate.period_ms)
  )

  spec is_any_late = result.exchanges.any(exchange => exchange.is_late)
  claim match result.verdict {
    :fresh => not is_any_late and result.busy_us <= 8_000_000
    :tight => not is_any_late and 8_000_000 < result.busy_us <= 10_000_000
    :late => is_any_late and result.busy_us <= 10_000_000
    :overloaded => result.busy_us > 10_000_000
  }

  claim is_timetable(result.exchanges, checked.project.link)
  claim if result.verdict.is_fresh { answers_every_period(result.exchanges, result.requests) }
  claim if result.verdict.is_fresh {
    nothing_goes_stale(result.exchanges, checked.project.screens[screen_index], checked.project)
  }

  screen = checked.project.screens[screen_index]
  found = forecast(demand_of(checked, screen))
  proof plans_keep_the_rules(checked, screen_index)
  proof answers_keep_values_fresh(found.requests, found.exchanges, screen, checked.project)
  found.with_values(wanted_values(checked, screen))
}

pub fn forecast(demand: Demand) -> Forecast {
  plan = plan_for(demand)
  busy_us = demand.link.total_busy_us(plan.requests)
  exchanges = first_cycle(plan.requests, demand.link, alarms: demand.alarms)
  Forecast {
    requests: plan.requests,
    size_limit: plan.size_limit,
    verdict: verdict_on(busy_us, exchanges),
    exchanges,
    busy_us,
  }
}

pub fn Forecast.with_values(self, take values: List<Value>) -> Estimate {
  Forecast { requests, size_limit, exchanges, busy_us, verdict } = self
  Estimate { values, requests, size_limit, exchanges, busy_us, verdict }
}

// The estimate as it would be at another speed.
pub fn estimate_at(speed: Speed, checked: Checked, screen_index: Size) -> Estimate {
  var project = copy checked.project
  project.link.speed = speed
  estimate(check(project) catch _ { panic("a speed can't make a value unreadable") }, screen_index)
}

fn verdict_on(busy_us: Int, exchanges: [Exchange]) -> Verdict {
  if busy_us > cycle_us { return :overloaded }
  if exchanges.any(exchange => exchange.is_late) { return :late }
  if busy_us > comfortable_us { :tight } else { :fresh }
}

// A request that never gets a turn is late too, though it has no exchange to say so.
pub fn Estimate.is_late(self, request: Request) -> Bool {
  @exchanges.count(it => not it.is_late and it.request == request) < request.rate.reads_per_cycle()
}

pub fn Estimate.served_by(self, request: Request) -> List<Value> {
  @values.filter(value => request.serves(value.need()))
}

// The load if every value had a request of its own.
pub fn Estimate.unmerged_us(self, link: Link) -> Int {
  @values.sum(value => link.busy_us(Request { span: value.span, rate: value.rate }))
}
