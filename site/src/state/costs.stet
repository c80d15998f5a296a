// The plans and loads that follow from the project.
import ../rules/estimate { PlanWithValues }
import ../rules/plan { wanted_values }
import ../rules/replanning { KeptPlan, replan }
import ../rules/shares { Share, shares_of }
import ./workspace

// This only saves time. The plans are the same whatever it holds.
var earlier_plans: List<KeptPlan> = []

// There's one for each screen, in order.
pub live plans = replan(workspace.checked, @earlier_plans)

task remember_plans {
  restart on @plans

  @earlier_plans = @plans
}

// These are for the open screen.
pub live current = PlanWithValues {
  plan: @plans[workspace.screen_index].plan,
  values: wanted_values(workspace.checked, workspace.screen),
}

pub live shares = shares_of(@current, workspace.project.link)
pub live costliest_widgets = first_three(@shares.filter(share => share.widget_id is not none))

// The plan that's shown reads the open screen and the alarms. No proof follows a var, so tests and
// development builds check this after every event, which is why it mustn't plan again.
tested claim wanted_values(workspace.checked, workspace.screen)
  .all(value => @current.plan.requests.any(request => request.serves(value.need())))

fn first_three(ranked: [Share]) -> List<Share> { ranked[..min(ranked.size, 3)] }
