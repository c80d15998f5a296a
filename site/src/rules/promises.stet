// The four rules that every reading plan keeps, for claims to name. Each is spelled out word by
// word, so that it doesn't rest on the helpers that the planner uses.
import ./memory { Controller, Span, word_count }
import ./project { Project, Screen, Tag, Widget }
import ./rate { Rate }
import ./requests { Request }
import ./tags { spans_of }
import ./values { values_of }

pub spec fn keeps_the_rules(plan: [Request], screen: Screen, project: Project) -> Bool {
  reads_the_screen(plan, screen, project)
    and reads_every_alarm(plan, project)
    and is_allowed(plan, project.controller)
    and splits_no_value(plan, project)
    and splits_no_tag(plan, project)
}

// Every displayed value is covered by a request at least as frequent as it needs.
pub spec fn reads_the_screen(plan: [Request], screen: Screen, project: Project) -> Bool {
  every widget in screen.widgets {
    every value in values_of(widget, project) {
      widget.is_hidden or is_read(value.span.start, value.span.end, value.rate, plan)
    }
  }
}

// Alarms stay in the plan whichever screen is open, and so do those of motors that are hidden or on
// other screens.
pub spec fn reads_every_alarm(plan: [Request], project: Project) -> Bool {
  reads_own_alarms = every alarm in project.alarms {
    is_read(alarm.address, alarm.address + 1, project.alarm_rate, plan)
  }

  reads_own_alarms and every screen in project.screens {
    every widget in screen.widgets {
      every value in values_of(widget, project) {
        if value.is_alarm {
          is_read(value.span.start, value.span.end, project.alarm_rate, plan)
        }
      }
    }
  }
}

// The controller is never asked for too many words, for a word that it lacks, or for a forbidden
// one.
pub spec fn is_allowed(plan: [Request], controller: Controller) -> Bool {
  every request in plan {
    request.span.end - request.span.start <= controller.size_limit
      and request.span.end <= word_count
      and every zone in controller.forbidden {
        every word in zone.first..=zone.last { not has_word(request.span, word) }
      }
  }
}

// A request that reads one word of a value reads its first and its last, on whichever screen it is.
// The project's own alarms have only one word each.
pub spec fn splits_no_value(plan: [Request], project: Project) -> Bool {
  every screen in project.screens {
    every widget in screen.widgets {
      every value in values_of(widget, project) {
        every request in plan { reads_all_or_none(request.span, value.span) }
      }
    }
  }
}

// The same goes for every tag, used or not, and for each part of a motor tag.
pub spec fn splits_no_tag(plan: [Request], project: Project) -> Bool {
  every tag in project.tags {
    every span in spans_of(tag, project) {
      every request in plan { reads_all_or_none(request.span, span) }
    }
  }
}

// Whatever is bound reads exactly its tag's words, in its type.
pub spec fn reads_its_tags(project: Project) -> Bool {
  alarms_do = every alarm in project.alarms {
    if alarm.tag_id is some(id) {
      any tag in project.tags {
        tag.id == id and tag.address == alarm.address and tag.tag_type == :bit(alarm.bit)
      }
    }
  }

  alarms_do and every screen in project.screens {
    every widget in screen.widgets {
      if widget.tag_id is some(id) {
        any tag in project.tags { tag.id == id and reads_just(tag, widget, project) }
      }
    }
  }
}

pub spec fn reads_just(tag: Tag, widget: Widget, project: Project) -> Bool {
  (values, spans) = (values_of(widget, project), spans_of(tag, project))
  values.size == spans.size
    and (every index in 0..spans.size { values[index].span == spans[index] })
    and match tag.tag_type {
      :number(format) => values[0].kind is :number(quantity) and quantity.format == format
      :bit(bit) => values[0].kind == :bit(bit)
      :motor(motor) => widget.content == :motor(motor)
    }
}

spec fn reads_all_or_none(request: Span, value: Span) -> Bool {
  every word in value.start..value.end {
    if has_word(request, word) {
      has_word(request, value.start) and has_word(request, value.end - 1)
    }
  }
}

// One request reads all of these words, at least this often.
pub spec fn is_read(start: Int, end: Int, rate: Rate, plan: [Request]) -> Bool {
  any request in plan {
    request.span.start <= start
      and end <= request.span.end
      and request.rate.period_ms <= rate.period_ms
  }
}

spec fn has_word(span: Span, word: Int) -> Bool { span.start <= word < span.end }
