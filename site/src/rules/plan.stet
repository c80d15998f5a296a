// The reading plan for a screen.
import ./checked { Checked }
import ./merging { in_address_order }
import ./planner { Proposal, propose }
import ./project { Screen }
import ./promises { keeps_the_rules }
import ./requests { Need, secure }
import ./values { Value }

// What has to be read while a screen is open.
pub fn wanted_values(checked: Checked, screen: Screen) -> List<Value> {
  shown = screen.widgets.map(widget => widget.id)
  checked.values.filter(value => value.is_alarm or shown.has(value.owner_id))
}

// There's one for each word that has an alarm.
pub fn alarm_needs(checked: Checked) -> List<Need> {
  in_address_order(checked.values.filter(it => it.is_alarm).map(it => it.need()))
}

pub fn plan_screen(checked: Checked, screen_index: Size) -> Proposal {
  require screen_index < checked.project.screens.size
  claim keeps_the_rules(result.requests, checked.project.screens[screen_index], checked.project)

  project = checked.project
  needs = wanted_values(checked, project.screens[screen_index]).map(value => value.need())
  spans = checked.values.map(value => value.span)
  proposal = propose(needs, project.controller, project.link)
  in_order = proposal.requests.sorted_by(request => (request.span.start, request.rate.period_ms))
  Proposal { ..proposal, requests: secure(in_order, needs, project.controller, spans) }
}
