// How much of a screen's load each widget is to blame for.
import ./estimate { PlanWithValues }
import ./link { Link }
import ./values { Value }

// The part of the load that's owed to one widget, or to all the alarms if `widget_id` is none.
pub data Share { widget_id: Int?, name: Text, busy_us: Int }

// Each request's time is divided among the values that it serves, by the words a second that each
// asks for. So a slow value that rides along in a fast request pays little. The costliest is first.
pub fn shares_of(planned: PlanWithValues, link: Link) -> List<Share> {
  var shares = Map<Int?, Share>()
  for request in planned.plan.requests {
    served = planned.served_by(request)
    weights = served.map(value => value.span.size() * value.rate.reads_per_cycle())
    for index, busy_us in divide(link.busy_us(request), weights) {
      share = empty_share_for(served[index])
      shares.get_or_insert(share.widget_id, share).busy_us += busy_us
    }
  }

  shares.values().sorted_by(share => -share.busy_us)
}

fn empty_share_for(value: Value) -> Share {
  if value.is_alarm { return Share { widget_id: none, name: "Alarms", busy_us: 0 } }
  Share { widget_id: value.owner_id, name: value.owner_name, busy_us: 0 }
}

// The last part takes what rounding leaves over, so the parts add up to the whole.
fn divide(whole: Int, weights: [Int]) -> List<Int> {
  total = weights.sum()
  var parts = weights.map(weight => whole * weight / total)
  left_over = whole - parts.sum()
  if edit parts.last() is some(last) { last += left_over }
  parts
}
