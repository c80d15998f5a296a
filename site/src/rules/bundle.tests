import ./fixtures { checked_small_project, gauge, small_project, widget }
import ./link { Link }
import ./memory { Zone }
import ./project { Alarm, Format, Lamp, Motor, Widget }
import ./rate { Rate }
import ./sample { sample }

expect ["Bottling line 3", "Süd/West: 2", "../"].map(file_name)
  == ["bottling-line-3.json", "süd-west-2.json", "panel.json"]

expect read_bundle(write_bundle(sample())).project == sample().project

fn reason_for(text: Str) -> Text {
  _ = read_bundle(text) catch refusal { return refusal.reason }
  "opened"
}

test "a file that's damaged, or that breaks a rule, isn't opened" {
  good = write_bundle(checked_small_project())
  expect reason_for(good[..good.size - 9]).starts_with("It isn't a Taktwerk export")
  expect reason_for(good.replace(`"size_limit": 16`, `"size_limit": 1`)).contains("4 to 125 words")
  expect reason_for(good.replace("taktwerk-1", "taktwerk-2"))
    == "It's from another version of Taktwerk."
  expect reason_for(good.replace(`"address": 108`, `"address": 107`)).contains("forbidden range")
}

// The rest of this file checks the brief's rules on the exported text alone, without the planner's
// own idea of what a widget reads.
data Words { first: Int, count: Int, every_ms: Int, is_alarm: Bool = false }

table words_in(format: Format) -> Int {
  :int16             => 1
  :int32 or :float32 => 2
  :float64           => 4
}

fn words_of(shown: Widget, layout: Project) -> List<Words> {
  word = Words { first: shown.address, count: 1, every_ms: shown.rate.period_ms }
  match shown.content {
    :lamp(_) => [word]
    :meter(meter) => [Words { ..word, count: words_in(meter.quantity.format) }]
    :motor(_) => layout.blocks[0].parts.map(part => {
      own = Words {
        ..word,
        first: shown.address + part.offset,
        every_ms: part.rate?.period_ms else word.every_ms,
      }

      match part.role {
        :state(_) => own
        :alarm(_) => Words { ..own, every_ms: layout.alarm_rate.period_ms, is_alarm: true }
        :number(quantity) => Words { ..own, count: words_in(quantity.format) }
      }
    })
  }
}

fn holds(request: PlannedRequest, word: Int) -> Bool {
  request.first_word <= word < request.first_word + request.words
}

fn expect_the_rules(bundle: Bundle) {
  layout = bundle.layout
  var everything = layout.widgets().flat_map(it => words_of(it, layout))
  for alarm in layout.alarms {
    everything.push(Words {
      first: alarm.address,
      count: 1,
      every_ms: layout.alarm_rate.period_ms,
      is_alarm: true,
    })
  }

  expect bundle.reading_plan.map(it => it.screen_id) == layout.screens.map(it => it.id)
  for index, plan in bundle.reading_plan {
    for value in layout.screens[index].widgets.flat_map(it => words_of(it, layout))
        + everything.filter(it => it.is_alarm) {
      expect plan.requests.any(
        it => holds(it, value.first)
          and holds(it, value.first + value.count - 1)
          and it.every_ms <= value.every_ms
      )
    }

    for request in plan.requests {
      expect request.words <= layout.controller.size_limit and not request.serves.is_empty()
      for zone in layout.controller.forbidden {
        for word in zone.first..=zone.last { expect not holds(request, word) }
      }

      for value in everything {
        for word in value.first..value.first + value.count {
          expect holds(request, word) == holds(request, value.first)
        }
      }
    }
  }
}

// The addresses are few, so that edits often collide.
type Near = Int where 90 <= it <= 140
type Limit = Int where 4 <= it <= 30
type Edit = add_gauge(Format) | add_lamp | add_motor | add_alarm | forbid
data Step { change: Edit, address: Near, rate: Rate, is_on_second_screen: Bool }

fn apply(edit project: Project, step: Step) {
  id = project.unused_id()
  edit widgets = project.screens[if step.is_on_second_screen { 1 } else { 0 }].widgets
  match step.change {
    :add_gauge(format) => widgets.push(widget(id, "G", step.address, step.rate, gauge(format)))
    :add_lamp => widgets.push(widget(id, "L", step.address, step.rate, :lamp(Lamp { bit: 0 })))
    :add_motor =>
      widgets.push(widget(id, "M", step.address, step.rate, :motor(Motor { block_id: 30 })))
    :add_alarm => project.alarms.push(Alarm { id, message: "A", address: step.address, bit: 0 })
    :forbid => project.controller.forbidden.push(Zone {
      first: step.address,
      last: step.address + 1,
      reason: "",
    })
  }
}

test "after any edits, the exported plans keep the rules" (
  steps: [Step; 14],
  size_limit: Limit,
  link: Link,
  alarm_rate: Rate,
) {
  set_time_limit(120s)
  var start = Project { ..small_project(), link, alarm_rate }
  start.controller.size_limit = size_limit
  var checked = check(start) catch _ { panic("the small project is sound") }
  for step in steps {
    var edited = copy checked.project
    apply(edit edited, step)
    checked = check(edited) catch _ { continue }
  }

  expect_the_rules(json.decode<Bundle>(write_bundle(checked)))
}
