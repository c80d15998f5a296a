// How requests take turns on the line. A request falls due at the start of each of its periods, and
// is on time if its answer is in by the end of that period. The line can't interrupt an exchange,
// so a long request can make a fast one late even when there's time to spare overall.
import ./link { Link, cycle_us }
import ./requests { Request }

// One question and its answer.
pub data Exchange { request: Request, start_us: Int, end_us: Int, is_late: Bool }

data Waiting { request: Request, due_us: Int }

fn Waiting.period_us(self) -> Int { @request.rate.period_ms * 1000 }

fn Waiting.deadline_us(self) -> Int { @due_us + @period_us() }

pub type Line { link: Link, waiting: List<Waiting>, free_at_us: Int }

pub fn Line.new(plan: [Request], link: Link, start_us: Int = 0) -> Line {
  waiting = plan.map(request => Waiting { request, due_us: start_us })
  Line { link, waiting, free_at_us: start_us }
}

// Sends whichever of the requests that are due has the nearest deadline. It's none for an empty
// plan.
pub fn Line.send_next(edit self) -> Exchange? {
  start_us = max(@free_at_us, try @waiting.map(it => it.due_us).min())
  chosen = @most_urgent_at(start_us)
  edit turn = @waiting[chosen]
  end_us = start_us + @link.time_us(turn.request.span.size())
  exchange = Exchange {
    request: turn.request,
    start_us,
    end_us,
    is_late: end_us > turn.deadline_us(),
  }

  // Turns that were missed aren't made up, since only the newest value matters.
  turn.due_us += ((start_us - turn.due_us) / turn.period_us() + 1) * turn.period_us()
  @free_at_us = end_us
  exchange
}

fn Line.most_urgent_at(self, now_us: Int) -> Int {
  var best: Int? = none
  for index, it in @waiting {
    if it.due_us > now_us { continue }
    if best is some(other) and @waiting[other].deadline_us() <= it.deadline_us() { continue }
    best = index
  }

  best else panic("the line waits until a request is due")
}

// Every exchange that falls due in the first cycle. If none is late, the line is idle when the
// cycle ends, and every later cycle is the same.
pub fn first_cycle(plan: [Request], link: Link) -> List<Exchange> {
  var line = Line(plan, link), exchanges = List<Exchange>()
  while line.waiting.any(it => it.due_us < cycle_us) { exchanges.push(line.send_next() else break) }

  exchanges
}

pub fn is_on_time(plan: [Request], link: Link) -> Bool {
  link.total_busy_us(plan) <= cycle_us and not first_cycle(plan, link).any(it => it.is_late)
}
