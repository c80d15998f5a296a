// A screen's plan as it's worked out afresh, and all that's promised of it.
import ./checked { Checked, check }
import ./freshness { answers_keep_values_fresh, nothing_goes_stale }
import ./link { Link, Speed }
import ./plan { Plan, demand_of, plan_for, plans_keep_the_rules, wanted_values }
import ./promises { keeps_the_rules }
import ./requests { Request }
import ./schedule { answers_every_period, is_timetable }
import ./values { Value }

// A plan has no names, so that it outlasts a rename. These are the values that it reads.
pub data PlanWithValues { plan: Plan, values: List<Value> }

pub fn estimate(checked: Checked, screen_index: Size) -> PlanWithValues {
  require screen_index < checked.project.screens.size
  claim keeps_the_rules(
    result.plan.requests,
    checked.project.screens[screen_index],
    checked.project,
  )

  // The preview and the shares go by these, so an alarm that was left out would never be shown.
  claim every value in checked.values {
    result.values.has(value)
      == (value.is_alarm
        or checked.project.screens[screen_index].widgets.any(
          it => it.id == value.owner_id and not it.is_hidden
        ))
  }

  // The load is each request's time, as often as it's sent in ten seconds.
  claim result.plan.busy_us == result.plan.requests.sum(
    request => checked.project.link.time_us(request.span.size()) * (10_000 / request.rate.period_ms)
  )

  spec is_any_late = result.plan.exchanges.any(exchange => exchange.is_late)
  claim match result.plan.verdict {
    :fresh => not is_any_late and result.plan.busy_us <= 8_000_000
    :tight => not is_any_late and 8_000_000 < result.plan.busy_us <= 10_000_000
    :late => is_any_late and result.plan.busy_us <= 10_000_000
    :overloaded => result.plan.busy_us > 10_000_000
  }

  claim is_timetable(result.plan.exchanges, checked.project.link)
  claim if result.plan.verdict.is_fresh {
    answers_every_period(result.plan.exchanges, result.plan.requests)
  }

  claim if result.plan.verdict.is_fresh {
    nothing_goes_stale(
      result.plan.exchanges,
      checked.project.screens[screen_index],
      checked.project,
    )
  }

  screen = checked.project.screens[screen_index]
  plan = plan_for(demand_of(checked, screen))
  proof plans_keep_the_rules(checked, screen_index)
  proof answers_keep_values_fresh(plan.requests, plan.exchanges, screen, checked.project)
  PlanWithValues { plan, values: wanted_values(checked, screen) }
}

// The plan as it would be at another speed.
pub fn plan_at(speed: Speed, checked: Checked, screen_index: Size) -> Plan {
  var project = copy checked.project
  project.link.speed = speed
  changed = check(project) catch _ { panic("a speed can't make a value unreadable") }
  estimate(changed, screen_index).plan
}

pub fn PlanWithValues.served_by(self, request: Request) -> List<Value> {
  @values.filter(value => request.serves(value.need()))
}

// The load if every value had a request of its own.
pub fn PlanWithValues.unmerged_us(self, link: Link) -> Int {
  @values.sum(value => link.busy_us(Request { span: value.span, rate: value.rate }))
}
