// How requests take turns on the line. A request falls due at the start of each of its periods, and
// is on time if its answer is in by the end of that period. The line can't interrupt an exchange,
// so a long request can make a fast one late even when there's time to spare overall.
import ./link { Link, cycle_us }
import ./rate { Rate }
import ./requests { Need, Request }

// One question and its answer.
pub data Exchange { request: Request, start_us: Int, end_us: Int, is_late: Bool }

data Waiting { request: Request, due_us: Int }

fn Waiting.period_us(self) -> Int { @request.rate.period_ms * 1000 }

fn Waiting.deadline_us(self) -> Int { @due_us + @period_us() }

spec fn period_end(turn: Waiting) -> Int { turn.due_us + turn.request.rate.period_ms * 1000 }

// An alarm has waited since its newest answer, or since it was first watched if it has none.
pub data WatchedAlarm { need: Need, since_us: Int }

// `turn` is the place in the plan of the first request that serves the alarm.
data ServedAlarm { need: Need, since_us: Int, turn: Size }

fn ServedAlarm.goes_before(self, other: ServedAlarm) -> Bool {
  @since_us < other.since_us or (@since_us == other.since_us and @turn < other.turn)
}

// An alarm is overdue once it has waited this long.
pub fn overdue_ms(alarm_rate: Rate) -> Int { 2 * alarm_rate.period_ms }

spec fn overdue_from(alarm: ServedAlarm) -> Int {
  alarm.since_us + alarm.need.rate.period_ms * 2000
}

pub type Line { link: Link, waiting: List<Waiting>, alarms: List<ServedAlarm>, free_at_us: Int }
  claim every alarm in @alarms {
    alarm.turn < @waiting.size and @waiting[alarm.turn].request.serves(alarm.need)
  }
  // An overdue alarm's request is always due, so it never takes a later period's turn.
  claim every turn in @waiting {
    turn.due_us <= @free_at_us + turn.request.rate.period_ms * 1000
  }
  claim every alarm in @alarms {
    @waiting[alarm.turn].due_us <= max(@free_at_us, overdue_from(alarm))
  }

pub spec fn Line.requests(self) -> [Request] { @waiting.map(turn => turn.request) }

pub spec fn Line.connection(self) -> Link { @link }

// No alarm can be overdue before its request's deadline. Only a change of plan breaks this.
spec fn Line.is_steady(self) -> Bool {
  every alarm in @alarms { period_end(@waiting[alarm.turn]) <= overdue_from(alarm) }
}

pub fn Line.new(
  plan: [Request],
  link: Link,
  alarms: [WatchedAlarm] = [],
  start_us: Int = 0,
) -> Line {
  waiting = plan.map(request => Waiting { request, due_us: start_us })
  served = alarms.map(alarm => ServedAlarm {
    need: alarm.need,
    since_us: alarm.since_us,
    turn: plan.find_where(it => it.serves(alarm.need)) else panic("every plan serves every alarm"),
  })

  Line { link, waiting, alarms: served, free_at_us: start_us }
}

// When the line is free and a request is due. It's none for an empty plan.
pub fn Line.next_start_us(self) -> Int? {
  max(@free_at_us, try @waiting.map(it => it.due_us).min())
}

// Sends the request for an overdue alarm, or else whichever of those that are due has the nearest
// deadline. It's none for an empty plan.
pub fn Line.send_next(edit self) -> Exchange? {
  claim @link == old @link and @requests() == old @requests()
  claim (result is none) == @waiting.is_empty()
  claim if result is some(exchange) {
    exchange.start_us >= old @free_at_us
      and exchange.end_us == exchange.start_us + @link.time_us(exchange.request.span.size())
      and @free_at_us == exchange.end_us
  }

  // An answer at the very end of its period is on time, and then only that request's turn moves on.
  claim if result is some(exchange) {
    any index, turn in old @waiting {
      exchange.request == turn.request
        and turn.due_us <= exchange.start_us
        and exchange.is_late == (exchange.end_us > period_end(turn))
        and (exchange.is_late or every at, later in @waiting {
          later.due_us == if at == index { period_end(turn) } else { (old @waiting)[at].due_us }
        })
    }
  }

  // The line never rests while an alarm is overdue, and what it sends then serves that alarm or one
  // that has waited at least as long.
  claim every alarm in old @alarms {
    result is some(exchange)
      and exchange.start_us <= max(old @free_at_us, overdue_from(alarm))
      and if overdue_from(alarm) <= exchange.start_us {
        any other in old @alarms {
          exchange.request.serves(other.need) and other.since_us <= alarm.since_us
        }
      }
  }

  // Otherwise no request that's due has a nearer deadline than the one that's sent.
  claim if result is some(exchange)
      and every alarm in old @alarms { exchange.start_us < overdue_from(alarm) } {
    any turn in old @waiting {
      turn.request == exchange.request
        and exchange.is_late == (exchange.end_us > period_end(turn))
        and every other in old @waiting {
          other.due_us > exchange.start_us or period_end(turn) <= period_end(other)
        }
    }
  }

  // So a steady line goes by its deadlines alone, for as long as it's on time.
  claim if old @is_steady() { @is_steady() }
  claim if old @is_steady() and result is some(exchange) and not exchange.is_late {
    every alarm in old @alarms { exchange.start_us < overdue_from(alarm) }
  }

  // Only an answer that has an alarm's word ends its wait.
  claim @alarms.size == old @alarms.size
  claim every index, alarm in old @alarms {
    @alarms[index]
      == if result is some(exchange) and exchange.request.span.contains(alarm.need.span) {
        ServedAlarm { ..alarm, since_us: exchange.end_us }
      } else {
        alarm
      }
  }

  start_us = try @next_start_us()
  chosen = @most_overdue_at(start_us) else @most_urgent_at(start_us)
  edit turn = @waiting[chosen]
  end_us = start_us + @link.time_us(turn.request.span.size())
  exchange = Exchange {
    request: turn.request,
    start_us,
    end_us,
    is_late: end_us > turn.deadline_us(),
  }

  // Turns that were missed aren't made up, since only the newest value matters.
  turn.due_us += ((start_us - turn.due_us) / turn.period_us() + 1) * turn.period_us()
  @free_at_us = end_us

  // Any answer that has an alarm's word counts, even from a request that's too slow to serve it.
  for edit alarm in @alarms {
    if exchange.request.span.contains(alarm.need.span) { alarm.since_us = end_us }
  }

  exchange
}

fn Line.most_overdue_at(self, now_us: Int) -> Int? {
  claim if result is some(turn) {
    any oldest in @alarms {
      oldest.turn == turn and overdue_from(oldest) <= now_us and every other in @alarms {
        now_us < overdue_from(other) or oldest.since_us <= other.since_us
      }
    }
  } else {
    every alarm in @alarms { now_us < overdue_from(alarm) }
  }

  var best: Int? = none
  for index, it in @alarms {
    invariant if best is some(at) { 0 <= at < index and overdue_from(@alarms[at]) <= now_us }
    invariant every seen in @alarms[..index] {
      now_us < overdue_from(seen) or (best is some(at) and @alarms[at].since_us <= seen.since_us)
    }

    if best is some(other) and not it.goes_before(@alarms[other]) { continue }
    if now_us - it.since_us >= overdue_ms(it.need.rate) * 1000 { best = index }
  }

  @alarms[try best].turn
}

fn Line.most_urgent_at(self, now_us: Int) -> Int {
  claim 0 <= result < @waiting.size and @waiting[result].due_us <= now_us
  claim every other in @waiting {
    if other.due_us <= now_us { period_end(@waiting[result]) <= period_end(other) }
  }

  var best: Int? = none
  for index, it in @waiting {
    if it.due_us > now_us { continue }
    if best is some(other) and @waiting[other].deadline_us() <= it.deadline_us() { continue }
    best = index
  }

  best else panic("the line waits until a request is due")
}

// The line can carry these one after another, and each takes as long as the link needs for it.
pub spec fn is_timetable(exchanges: [Exchange], link: Link) -> Bool {
  every index, exchange in exchanges {
    exchange.end_us - exchange.start_us == link.time_us(exchange.request.span.size())
      and exchange.start_us >= if index == 0 { 0 } else { exchanges[index - 1].end_us }
  }
}

// Each request is asked and answered within each of its periods, and the line is idle again when
// the cycle ends.
pub spec fn answers_every_period(exchanges: [Exchange], plan: [Request]) -> Bool {
  (every request in plan { is_answered_until(cycle_us, request, exchanges) })
    and every exchange in exchanges { exchange.end_us <= cycle_us }
}

spec fn is_answered_until(until_us: Int, request: Request, exchanges: [Exchange]) -> Bool {
  period_us = request.rate.period_ms * 1000
  every from_us in 0..until_us {
    if from_us % period_us == 0 {
      any exchange in exchanges {
        exchange.request == request
          and from_us <= exchange.start_us
          and exchange.end_us <= from_us + period_us
      }
    }
  }
}

// Every exchange that falls due in the first cycle. If none is late, the line is idle when the
// cycle ends, and every later cycle is the same. Overdue alarms can keep a request waiting for
// ever, so it stops if there's one when the cycle is over.
pub fn first_cycle(plan: [Request], link: Link, alarms: [Need] = []) -> List<Exchange> {
  claim is_timetable(result, link)
  claim if not result.any(it => it.is_late) { answers_every_period(result, plan) }

  var line = Line(plan, link, alarms: alarms.map(need => WatchedAlarm { need, since_us: 0 }))
  var exchanges = List<Exchange>()
  while line.waiting.any(it => it.due_us < cycle_us) {
    // With this, a screen that's on time takes the turns that it would with no rule for alarms.
    invariant line.is_steady()

    // Until something is late, each request has been answered in every period before its next turn.
    invariant is_timetable(exchanges, link) and line.free_at_us == (exchanges.last()?.end_us else 0)
    invariant if not exchanges.any(it => it.is_late) {
      every turn in line.waiting { turn.due_us >= 0 and turn.due_us % turn.period_us() == 0 }
    }

    invariant if not exchanges.any(it => it.is_late) {
      every turn in line.waiting { is_answered_until(turn.due_us, turn.request, exchanges) }
    }

    invariant if not exchanges.any(it => it.is_late) {
      every exchange in exchanges { exchange.end_us <= cycle_us }
    }

    prove if not exchanges.any(it => it.is_late) {
      any turn in line.waiting { turn.due_us < cycle_us and period_end(turn) <= cycle_us }
    }

    if line.free_at_us > cycle_us and line.most_overdue_at(line.free_at_us) is not none { break }
    exchanges.push(line.send_next() else break)
  }

  exchanges
}

// An alarm is only overdue once its request is late, so the alarms make no difference here.
pub fn is_on_time(plan: [Request], link: Link) -> Bool {
  link.total_busy_us(plan) <= cycle_us and not first_cycle(plan, link).any(it => it.is_late)
}
