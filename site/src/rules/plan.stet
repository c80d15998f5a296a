// The reading plan for a screen.
import ./checked { Checked }
import ./link { Link }
import ./memory { Controller, SizeLimit }
import ./merging { has_as_fast, in_address_order }
import ./planner { Proposal, propose }
import ./project { Project, Screen }
import ./promises { keeps_the_rules }
import ./requests { Need, Request, secure }
import ./schedule { Exchange, first_cycle }
import ./values { Value, values_of }
import ./verdict { Verdict, verdict_on }

// What has to be read while a screen is open. That includes the alarms of hidden motors.
pub fn wanted_values(checked: Checked, screen: Screen) -> List<Value> {
  claim every value in checked.values {
    result.has(value)
      == (value.is_alarm or screen.widgets.any(it => it.id == value.owner_id and not it.is_hidden))
  }

  shown = screen.shown_widgets().map(widget => widget.id)
  checked.values.filter(value => value.is_alarm or shown.has(value.owner_id))
}

// All that a screen's plan depends on. It has no names, and of the other screens only their alarms.
pub data Demand { shown: List<Need>, alarms: List<Need>, controller: Controller, link: Link }

fn Demand.needs(self) -> List<Need> { @shown + @alarms }

pub fn demand_of(checked: Checked, screen: Screen) -> Demand {
  demand_with(alarm_needs(checked), screen, checked.project)
}

pub fn all_demands(checked: Checked) -> List<Demand> {
  alarms = alarm_needs(checked)
  checked.project.screens.map(screen => demand_with(alarms, screen, checked.project))
}

// There's one for each word that has an alarm.
fn alarm_needs(checked: Checked) -> List<Need> {
  claim every need in result {
    any value in checked.values { value.is_alarm and value.need() == need }
  }

  claim every value in checked.values {
    if value.is_alarm { has_as_fast(result, value.need()) }
  }

  in_address_order(checked.values.filter(it => it.is_alarm).map(it => it.need()))
}

fn demand_with(alarms: [Need], screen: Screen, project: Project) -> Demand {
  // Nothing is asked for on a hidden widget's behalf.
  claim every need in result.shown {
    any widget in screen.widgets {
      not widget.is_hidden and any value in values_of(widget, project) { value.need() == need }
    }
  }

  claim every widget in screen.widgets {
    every value in values_of(widget, project) {
      widget.is_hidden or value.is_alarm or result.shown.has(value.need())
    }
  }

  values = screen.shown_widgets().flat_map(widget => values_of(widget, project))
  shown = values.filter(it => not it.is_alarm).map(it => it.need())
  prove every widget in screen.shown_widgets() {
    every value in values_of(widget, project) { values.has(value) }
  }

  prove every value in values { value.is_alarm or shown.has(value.need()) }
  Demand { shown, alarms, controller: project.controller, link: project.link }
}

// The requests once they've been checked, and how they fare on the line. `size_limit` is less than
// the controller's if they were shortened to keep them on time.
pub data Plan {
  requests: List<Request>,
  size_limit: SizeLimit,
  exchanges: List<Exchange>,
  busy_us: Int,
  verdict: Verdict,
}

pub fn plan_for(demand: Demand) -> Plan {
  proposal = propose(demand.needs(), demand.controller, demand.link)
  requests = checked_requests(proposal, demand)
  busy_us = demand.link.total_busy_us(requests)
  exchanges = first_cycle(requests, demand.link, alarms: demand.alarms)
  verdict = verdict_on(busy_us, exchanges)
  Plan { requests, size_limit: proposal.size_limit, exchanges, busy_us, verdict }
}

// The load that `plan_for` would give, without the time that it takes to play out the turns.
pub fn busy_us_for(demand: Demand) -> Int {
  claim if plan_for(demand) returns plan { result == plan.busy_us }

  proposal = propose(demand.needs(), demand.controller, demand.link)
  demand.link.total_busy_us(checked_requests(proposal, demand))
}

fn checked_requests(proposal: Proposal, demand: Demand) -> List<Request> {
  in_order = proposal.requests.sorted_by(request => (request.span.start, request.rate.period_ms))
  secure(in_order, demand.needs(), demand.controller)
}

// A request that never gets a turn is late too, though it has no exchange to say so.
pub fn Plan.is_late(self, request: Request) -> Bool {
  @exchanges.count(it => not it.is_late and it.request == request) < request.rate.reads_per_cycle()
}

pub proof fn plans_keep_the_rules(checked: Checked, screen_index: Size) {
  require screen_index < checked.project.screens.size

  spec screen = checked.project.screens[screen_index]
  claim if plan_for(demand_of(checked, screen)) returns plan {
    keeps_the_rules(plan.requests, screen, checked.project)
  }

  // Every need is some value's, and no two values overlap in part, so a legal request splits none.
  demand = demand_of(checked, screen)
  prove every need in demand.shown + demand.alarms {
    any value in checked.values { value.span == need.span }
  }

  prove every widget in screen.widgets {
    every value in values_of(widget, checked.project) {
      widget.is_hidden or value.is_alarm or demand.shown.has(value.need())
    }
  }

  if plan_for(demand) returns plan {
    prove every need in demand.shown {
      any request in plan.requests { request.serves(need) }
    }

    prove every value in checked.values {
      if value.is_alarm {
        any request in plan.requests { request.serves(value.need()) }
      }
    }

    prove promises.reads_the_screen(plan.requests, screen, checked.project)
    prove promises.reads_every_alarm(plan.requests, checked.project)
    prove every request in plan.requests {
      every value in checked.values { not request.span.splits(value.span) }
    }
  }
}

// A plan follows from its demand, and two projects that differ only in their tags demand the same.
pub proof fn unused_tags_change_no_plan(checked: Checked, other: Checked, screen: Screen) {
  require other.project == Project { ..checked.project, tags: other.project.tags }
  claim if demand_of(checked, screen) returns one and demand_of(other, screen) returns another {
    one == another
  }
}
