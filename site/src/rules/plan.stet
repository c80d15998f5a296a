// The reading plan for a screen, with the rules that it keeps. The claims spell each rule out word
// by word, so that they don't rest on the helpers that the planner uses.
import ./checked { Checked }
import ./memory { Span, word_count }
import ./planner { Proposal, propose }
import ./project { Screen }
import ./rate { Rate }
import ./requests { Request, secure }
import ./values { Value, values_of }

spec fn has_word(span: Span, word: Int) -> Bool { span.start <= word < span.end }

// One request reads all of these words, at least this often.
spec fn is_read(start: Int, end: Int, rate: Rate, plan: [Request]) -> Bool {
  any request in plan {
    request.span.start <= start
      and end <= request.span.end
      and request.rate.period_ms <= rate.period_ms
  }
}

// What has to be read while a screen is open.
pub fn wanted_values(checked: Checked, screen: Screen) -> List<Value> {
  checked.values.filter(
    value => value.is_alarm or screen.widgets.any(widget => widget.id == value.owner_id)
  )
}

pub fn plan_screen(checked: Checked, screen_index: Size) -> Proposal {
  require screen_index < checked.project.screens.size

  // Every displayed value is covered by a request at least as frequent as it needs.
  claim every widget in checked.project.screens[screen_index].widgets {
    every value in values_of(widget, checked.project) {
      is_read(value.span.start, value.span.end, value.rate, result.requests)
    }
  }

  // Alarms stay in the plan whichever screen is open, and so do those of motors on other screens.
  claim every alarm in checked.project.alarms {
    is_read(alarm.address, alarm.address + 1, checked.project.alarm_rate, result.requests)
  }

  claim every screen in checked.project.screens {
    every widget in screen.widgets {
      every value in values_of(widget, checked.project) {
        if value.is_alarm {
          is_read(value.span.start, value.span.end, checked.project.alarm_rate, result.requests)
        }
      }
    }
  }

  // The controller is never asked for too many words, for a word that it lacks, or for a forbidden
  // one.
  claim every request in result.requests {
    request.span.end - request.span.start <= checked.project.controller.size_limit
      and request.span.end <= word_count
  }

  claim every request in result.requests {
    every zone in checked.project.controller.forbidden {
      every word in zone.first..=zone.last { not has_word(request.span, word) }
    }
  }

  // A request that reads one word of a value reads its first and its last, on whichever screen it
  // is.
  claim every request in result.requests {
    every value in checked.values {
      every word in value.span.start..value.span.end {
        if has_word(request.span, word) {
          has_word(request.span, value.span.start) and has_word(request.span, value.span.end - 1)
        }
      }
    }
  }

  project = checked.project
  needs = wanted_values(checked, project.screens[screen_index]).map(value => value.need())
  spans = checked.values.map(value => value.span)
  proposal = propose(needs, project.controller, project.link)
  in_order = proposal.requests.sorted_by(request => (request.span.start, request.rate.period_ms))
  Proposal { ..proposal, requests: secure(in_order, needs, project.controller, spans) }
}
