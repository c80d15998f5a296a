// Planning is slow, so a screen is only planned again when what it demands has changed.
import ./checked { Checked }
import ./estimate { PlanWithValues, estimate }
import ./plan { Demand, Plan, all_demands, plan_for, wanted_values }
import ./promises { keeps_the_rules }

pub type KeptPlan { pub readonly demand: Demand, pub readonly plan: Plan }
  claim @plan == plan_for(@demand)

// There's one for each screen, in order. `earlier` may be from any project, or be empty.
pub fn replan(checked: Checked, earlier: [KeptPlan]) -> List<KeptPlan> {
  claim result.size == checked.project.screens.size
  claim every index, screen in checked.project.screens {
    if estimate(checked, index) returns afresh {
      afresh == PlanWithValues { plan: result[index].plan, values: wanted_values(checked, screen) }
        and keeps_the_rules(result[index].plan.requests, screen, checked.project)
    }
  }

  // Nothing that's known is planned again.
  claim before plan_for(demand) { not earlier.any(it => it.demand == demand) }

  all_demands(checked).map(demand => reuse_or_plan(demand, earlier))
}

fn reuse_or_plan(demand: Demand, earlier: [KeptPlan]) -> KeptPlan {
  if earlier.first_where(it => it.demand == demand) is some(known) { return known }
  KeptPlan { demand, plan: plan_for(demand) }
}
