// Planning is slow, so a screen is only planned again when what it demands has changed.
import ./checked { Checked }
import ./estimate { Forecast, forecast }
import ./plan { Demand, all_demands }

pub type Planned { pub readonly demand: Demand, pub readonly forecast: Forecast }

// There's one for each screen, in order. `earlier` may be from any project, or be empty.
pub fn replan(checked: Checked, earlier: [Planned]) -> List<Planned> {
  all_demands(checked).map(demand => reuse_or_plan(demand, earlier))
}

fn reuse_or_plan(demand: Demand, earlier: [Planned]) -> Planned {
  if earlier.first_where(it => it.demand == demand) is some(known) { return known }
  Planned { demand, forecast: forecast(demand) }
}
