// How much of the connection a screen takes, and what that means for its values.
import ../rules/link { cycle_us, percent }
import ../rules/plan { Plan }
import ../rules/verdict { Verdict }
import ../state/costs
import ../state/workspace

pub view LoadBar(busy_us: Int, verdict: Verdict) {
  <span class="load-bar" data-verdict={verdict}>
    <span style.width="{min(busy_us * 100 / cycle_us, 100)}%"></span>
  </span>
}

table tone_of(verdict: Verdict) -> Literal {
  :fresh               => "success"
  :tight               => "warning"
  :late or :overloaded => "danger"
}

pub view VerdictBadge(verdict: Verdict) {
  <span class="badge {tone_of(verdict)}">{verdict.label}</span>
}

fn meaning_of(plan: Plan) -> Text {
  late = plan.requests.count(request => plan.is_late(request))
  match plan.verdict {
    :fresh => "Every request is answered in time."
    :tight => "Every request is answered in time, but there's little room left."
    :late => "There's time overall, but {late.with_noun("request waits", "requests wait")} too long behind others."
    :overloaded => "The requests need more time than the line has, so values will lag."
  }
}

pub view LoadSummary() {
  plan = costs.current.plan
  values = costs.current.values
  link = workspace.project.link

  <section class="summary" aria-label="Load">
    <h2>"Load at {link.speed.baud.with_commas()} baud"</h2>
    <div class="headline">
      <strong class="load">{percent(plan.busy_us)}</strong>
      <VerdictBadge verdict={plan.verdict}/>
    </div>
    <LoadBar busy_us={plan.busy_us} verdict={plan.verdict}/>
    <p class="meaning" role="status">{meaning_of(plan)}</p>
    if not values.is_empty() {
      <p class="merging muted">
        "{values.size.with_noun("value", "values")} in {plan.requests.size.with_noun("request", "requests")}. "
        "Read one by one, they'd take {percent(costs.current.unmerged_us(link))}."
      </p>
    }
  </section>
}
