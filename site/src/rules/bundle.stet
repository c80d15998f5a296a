// The file that's exported, which has the layout and the reading plan of every screen.
import json { Json }
import ./checked { Checked, check }
import ./estimate { estimate }
import ./link { percent }
import ./project { Project }
import ./promises { is_read, keeps_the_rules }
import ./requests { Request }
import ./schedule { overdue_ms }
import ./verdict { Verdict }

const format_name = "taktwerk-1"
const sending_order = "overdue alarms, then nearest deadline"

pub data PlannedRequest {
  first_word: Int,
  words: Int,
  every_ms: Int,
  serves_alarm: Bool,
  serves: List<Text>,
}

pub data ScreenPlan {
  screen_id: Int,
  screen: Text,
  load: Text,
  verdict: Verdict,
  requests: List<PlannedRequest>,
}

pub data Bundle {
  format: Text,
  sending_order: Text,
  alarm_overdue_ms: Int,
  reading_plan: List<ScreenPlan>,
  layout: Project,
}

pub Bundle is Json

spec fn lists_exactly(written: [PlannedRequest], plan: [Request]) -> Bool {
  written.size == plan.size and every index, request in plan {
    written[index].first_word == request.span.start
      and written[index].first_word + written[index].words == request.span.end
      and written[index].every_ms == request.rate.period_ms
  }
}

// It has the screen's own requests, load and verdict, and those requests keep the rules. Just the
// ones that read an alarm often enough are marked as serving one.
spec fn is_plan_of(written: ScreenPlan, checked: Checked, index: Size) -> Bool {
  require index < checked.project.screens.size

  screen = checked.project.screens[index]
  plan = estimate(checked, index).plan
  written.screen_id == screen.id
    and written.screen == screen.name
    and written.load == percent(plan.busy_us)
    and written.verdict == plan.verdict
    and lists_exactly(written.requests, plan.requests)
    and keeps_the_rules(plan.requests, screen, checked.project)
    and every at, request in plan.requests {
      written.requests[at].serves_alarm == any value in checked.values {
        value.is_alarm and is_read(value.span.start, value.span.end, value.rate, [request])
      }
    }
}

pub fn write_bundle(checked: Checked) -> Text {
  claim any bundle: Bundle {
    json.means(result, bundle)
      and bundle.sending_order == "overdue alarms, then nearest deadline"
      and bundle.alarm_overdue_ms == 2 * checked.project.alarm_rate.period_ms
      and bundle.layout == checked.project
      and bundle.reading_plan.size == checked.project.screens.size
      and every index, written in bundle.reading_plan { is_plan_of(written, checked, index) }
  }

  reading_plan = List.filled_by(checked.project.screens.size, index => screen_plan(checked, index))
  json.pretty(json.encode(Bundle {
    format: format_name,
    sending_order,
    alarm_overdue_ms: overdue_ms(checked.project.alarm_rate),
    reading_plan,
    layout: checked.project,
  }))
}

fn screen_plan(checked: Checked, index: Size) -> ScreenPlan {
  require index < checked.project.screens.size
  claim is_plan_of(result, checked, index)

  screen = checked.project.screens[index]
  planned = estimate(checked, index)
  plan = planned.plan
  requests = plan.requests.map(request => PlannedRequest {
    first_word: request.span.start,
    words: request.span.size(),
    every_ms: request.rate.period_ms,
    serves_alarm: planned.values.any(value => value.is_alarm and request.serves(value.need())),
    serves: planned.served_by(request).map(value => value.name()),
  })

  ScreenPlan {
    screen_id: screen.id,
    screen: screen.name,
    load: percent(plan.busy_us),
    verdict: plan.verdict,
    requests,
  }
}

// A file's plan isn't read, since it may have been edited. It's worked out afresh from the layout.
data Opened { format: Text, layout: Project }
Opened is Json

pub data Unreadable { reason: Text }

pub fn read_bundle(text: Str) -> Checked fails Unreadable {
  opened = json.decode<Opened>(text) catch error {
    fail Unreadable { reason: "It isn't a Taktwerk export: {error}" }
  }

  if opened.format != format_name {
    fail Unreadable { reason: "It's from another version of Taktwerk." }
  }

  check(opened.layout) catch problem { fail Unreadable { reason: problem.explain() } }
}

// Makes a file's name of a project's, such as "bottling-line-3.json".
pub fn file_name(project_name: Str) -> Text {
  var plain = ""
  for letter in project_name.lower_ascii().chars {
    plain.push_char(if letter is 'a'..='z' | '0'..='9' or Int(letter) > 127 { letter } else { ' ' })
  }

  words = plain.split(' ').list().filter(word => not word.is_empty())
  if words.is_empty() { "panel.json" } else { "{words.join("-")}.json" }
}
