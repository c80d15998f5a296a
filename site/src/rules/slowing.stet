// The "Slow to…" offers: what a screen would save if one widget were read less often.
import ./checked { Checked }
import ./plan { Demand, busy_us_for, demand_of }
import ./rate { Rate }

// What a screen would demand if one widget were read a step more slowly, at this rate.
pub data Slowdown { rate: Rate, demand: Demand }

pub fn slow_down(checked: Checked, screen_index: Size, widget_id: Int) -> Slowdown? {
  var screen = copy checked.project.screens[screen_index]
  edit widget = try screen.widgets.first_where(it => it.id == widget_id)
  rate = try widget.rate.slower()
  widget.rate = rate
  Slowdown { rate, demand: demand_of(checked, screen) }
}

pub data Relief { rate: Rate, saved_us: Int }

// What it would save, which is found by planning again. It's none if nothing would be saved, as
// when a neighbor keeps the same request going.
pub fn Slowdown.relief(self, busy_us: Int) -> Relief? {
  saved_us = busy_us - busy_us_for(@demand)
  if saved_us > 0 { Relief { rate: @rate, saved_us } } else { none }
}
