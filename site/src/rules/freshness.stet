// What "fresh" means to an operator, who cares about values and not about requests.
import ./project { Project, Screen }
import ./promises { is_read, keeps_the_rules }
import ./rate { Rate }
import ./requests { Request }
import ./schedule { Exchange, answers_every_period }
import ./values { values_of }

// Every value that the screen shows, and every alarm anywhere, gets a new answer in each of its own
// periods.
pub spec fn nothing_goes_stale(exchanges: [Exchange], screen: Screen, project: Project) -> Bool {
  keeps_the_screen = every widget in screen.widgets {
    every value in values_of(widget, project) {
      widget.is_hidden or stays_fresh(value.span.start, value.span.end, value.rate, exchanges)
    }
  }

  keeps_own_alarms = every alarm in project.alarms {
    stays_fresh(alarm.address, alarm.address + 1, project.alarm_rate, exchanges)
  }

  keeps_the_screen and keeps_own_alarms and every other in project.screens {
    every widget in other.widgets {
      every value in values_of(widget, project) {
        if value.is_alarm {
          stays_fresh(value.span.start, value.span.end, project.alarm_rate, exchanges)
        }
      }
    }
  }
}

// In each period of the first ten seconds, one exchange asks for all of these words and gets them.
spec fn stays_fresh(start: Int, end: Int, rate: Rate, exchanges: [Exchange]) -> Bool {
  opaque

  period_us = rate.period_ms * 1000
  every from_us in 0..10_000_000 {
    if from_us % period_us == 0 {
      any exchange in exchanges {
        exchange.request.span.start <= start
          and end <= exchange.request.span.end
          and from_us <= exchange.start_us
          and exchange.end_us <= from_us + period_us
      }
    }
  }
}

pub proof fn answers_keep_values_fresh(
  plan: [Request],
  exchanges: [Exchange],
  screen: Screen,
  project: Project,
) {
  require keeps_the_rules(plan, screen, project)
  claim if answers_every_period(exchanges, plan) { nothing_goes_stale(exchanges, screen, project) }
}

proof fn a_faster_request_will_do(
  start: Int,
  end: Int,
  rate: Rate,
  plan: [Request],
  exchanges: [Exchange],
) {
  about is_read(start, end, rate, plan), stays_fresh(start, end, rate, exchanges)

  require is_read(start, end, rate, plan) and answers_every_period(exchanges, plan)

  claim stays_fresh(start, end, rate, exchanges)

  request = plan.first_where(
    it => it.span.start <= start and end <= it.span.end and it.rate.period_ms <= rate.period_ms
  ) else return
  (fast_us, slow_us) = (request.rate.period_ms * 1000, rate.period_ms * 1000)

  // The periods needn't line up, as with 100 and 250 ms, but a slow one always holds a whole fast
  // one.
  prove every from_us in 0..10_000_000 {
    if from_us % slow_us == 0 {
      any exchange in exchanges {
        exchange.request == request
          and from_us <= exchange.start_us
          and exchange.end_us <= from_us + slow_us
      }
    }
  } by {
    begin_us = from_us.ceil_div(fast_us) * fast_us
    prove begin_us % fast_us == 0
      and from_us <= begin_us
      and begin_us + fast_us <= from_us + slow_us
      and begin_us < 10_000_000
    prove any exchange in exchanges {
      exchange.request == request
        and begin_us <= exchange.start_us
        and exchange.end_us <= begin_us + fast_us
    }
  }
}
