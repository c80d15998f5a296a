// Planning is slow, so a screen is only planned again when what it demands has changed.
import ./checked { Checked }
import ./estimate { Forecast, estimate, forecast }
import ./plan { Demand, all_demands, wanted_values }
import ./promises { keeps_the_rules }

pub type Planned { pub readonly demand: Demand, pub readonly forecast: Forecast }
  claim @forecast == forecast(@demand)

// There's one for each screen, in order. `earlier` may be from any project, or be empty.
pub fn replan(checked: Checked, earlier: [Planned]) -> List<Planned> {
  claim result.size == checked.project.screens.size
  claim every index, screen in checked.project.screens {
    if estimate(checked, index) returns afresh {
      result[index].forecast.with_values(wanted_values(checked, screen)) == afresh
        and keeps_the_rules(result[index].forecast.requests, screen, checked.project)
    }
  }

  // Nothing that's known is planned again.
  claim before forecast(demand) { not earlier.any(it => it.demand == demand) }

  all_demands(checked).map(demand => reuse_or_plan(demand, earlier))
}

fn reuse_or_plan(demand: Demand, earlier: [Planned]) -> Planned {
  if earlier.first_where(it => it.demand == demand) is some(known) { return known }
  Planned { demand, forecast: forecast(demand) }
}
