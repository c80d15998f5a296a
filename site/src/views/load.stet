// How much of the connection a screen takes, and what that means for its values.
import ../rules/estimate { Estimate, Verdict }
import ../rules/link { cycle_us, percent }
import ../state/costs
import ../state/workspace

pub view LoadBar(busy_us: Int, verdict: Verdict) {
  <span class="load-bar" data-verdict={verdict}>
    <span style.width="{min(busy_us * 100 / cycle_us, 100)}%"></span>
  </span>
}

table tone_of(verdict: Verdict) -> Literal {
  :fresh               => "success"
  :tight               => "warning"
  :late or :overloaded => "danger"
}

pub view VerdictBadge(verdict: Verdict) {
  <span class="badge {tone_of(verdict)}">{verdict.label}</span>
}

fn meaning_of(estimate: Estimate) -> Text {
  late = estimate.requests.count(request => estimate.is_late(request))
  match estimate.verdict {
    :fresh => "Every request is answered in time."
    :tight => "Every request is answered in time, but there's little room left."
    :late => "There's time overall, but {late.with_noun("request waits", "requests wait")} too long behind others."
    :overloaded => "The requests need more time than the line has, so values will lag."
  }
}

pub view LoadSummary() {
  estimate = costs.current
  link = workspace.project.link

  <section class="summary" aria-label="Load">
    <h2>"Load at {link.speed.baud.with_commas()} baud"</h2>
    <div class="headline">
      <strong class="load">{percent(estimate.busy_us)}</strong>
      <VerdictBadge verdict={estimate.verdict}/>
    </div>
    <LoadBar busy_us={estimate.busy_us} verdict={estimate.verdict}/>
    <p class="meaning" role="status">{meaning_of(estimate)}</p>
    if not estimate.values.is_empty() {
      <p class="merging muted">
        "{estimate.values.size.with_noun("value", "values")} in {estimate.requests.size.with_noun("request", "requests")}. "
        "Read one by one, they'd take {percent(estimate.unmerged_us(link))}."
      </p>
    }
  </section>
}
