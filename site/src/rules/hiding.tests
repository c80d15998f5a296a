// A project with hidden widgets is compared with one from which they've been deleted.
import json
import ./bundle { Bundle, read_bundle, write_bundle }
import ./checked { check }
import ./estimate { estimate }
import ./fixtures { accepted, gauge, small_project, widget }
import ./link { Link }
import ./model { expect_a_true_export }
import ./project { Alarm, Block, Motor, Part, Project }
import ./sample { sample }
import ./shares { shares_of }

// A motor leaves its alarm behind, which both of the sample's blocks have at offset 0, bit 1.
fn without_the_hidden(layout: Project) -> Project {
  var rest = copy layout
  fault = Part { id: 91, name: "Fault", offset: 0, role: :alarm(1) }
  rest.blocks.push(Block { id: 90, name: "Just the alarm", parts: [fault] })
  for edit screen in rest.screens {
    screen.widgets.retain(it => not it.is_hidden or it.content is :motor(_))
    for edit motor in screen.widgets {
      if motor.is_hidden {
        (motor.is_hidden, motor.content) = (false, :motor(Motor { block_id: 90 }))
      }
    }
  }

  rest
}

test "plans, loads, verdicts and shares are what they'd be without the hidden widgets" (
  switches: [[Bool; 12]; 3],
  link: Link,
) {
  set_time_limit(120s)
  var layout = Project { ..sample().project, link }
  for index, edit screen in layout.screens {
    for at, edit switched in screen.widgets { switched.is_hidden = switches[index][at] }
  }

  (hidden, deleted) = (accepted(layout), accepted(without_the_hidden(layout)))
  for index in 0..3 {
    (one, other) = (estimate(hidden, index), estimate(deleted, index))
    expect (one.plan.requests, one.plan.busy_us, one.plan.verdict)
      == (other.plan.requests, other.plan.busy_us, other.plan.verdict)
    expect shares_of(one, link) == shares_of(other, link)
  }

  text = write_bundle(hidden)
  expect_a_true_export(json.decode<Bundle>(text))
  expect read_bundle(text).project == layout
}

test "a hidden motor's alarm stays in every plan, and nothing else of it does" {
  var layout = small_project()
  layout.screens[1].widgets[0].is_hidden = true
  plans = json.decode<Bundle>(write_bundle(accepted(layout))).reading_plan
  expect plans[0].requests.last()?.serves == ["Pump: Fault"]
  expect plans[1].requests.map(it => (it.first_word, it.words, it.every_ms, it.serves.join(", ")))
    == [(0, 1, 1000, "Door open"), (200, 1, 1000, "Pump: Fault")]
}

test "hidden widgets count toward the thousand values" {
  var layout = small_project()
  for i in 0..992 {
    layout.screens[0].widgets.push(widget(100 + i, "G", 500 + i, :s1, gauge(:int16)))
  }

  for edit switched in layout.screens[0].widgets { switched.is_hidden = true }
  expect check(layout).values.size == 1000
  layout.alarms.push(Alarm { id: 41, message: "Hot", address: 0, bit: 0 })
  expect check(layout) fails :too_many_values
}
