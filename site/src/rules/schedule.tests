import ./fixtures { need, request }
import ./rate { Rate }

// One word takes 17.188 ms here, and a hundred take 244.063 ms.
const slow_link = Link { speed: :b9600, delay_ms: 0 }

expect first_cycle([], slow_link).is_empty() and is_on_time([], slow_link)

test "the nearest deadline goes first, and the line then rests until something is due" {
  exchanges = first_cycle([request(0, 1, :s1), request(50, 51, :ms500)], slow_link)
  expect exchanges[..3].map(it => (it.request.span.start, it.start_us, it.end_us))
    == [(50, 0, 17_188), (0, 17_188, 34_376), (50, 500_000, 517_188)]
  expect exchanges.size == 30
}

test "a long request makes a fast one late, though the line is mostly idle" {
  plan = [request(0, 1, :ms100), request(200, 300, :s10)]
  expect link.percent(slow_link.total_busy_us(plan)) == "19.7%"
  late = first_cycle(plan, slow_link).filter(it => it.is_late)
  expect late.map(it => (it.request.span.start, it.start_us)) == [(0, 261_251)]
  expect not is_on_time(plan, slow_link)
}

// Five requests of 39,375 µs and one of 53,125 fill each 250 ms.
test "a line that's exactly full is on time" {
  plan = List.filled_by(6, i => request(i * 10, i * 10 + if i == 0 { 4 } else { 1 }, :ms250))
  expect is_on_time(plan, Link { speed: :b4800, delay_ms: 5 })
  expect not is_on_time(plan, Link { speed: :b4800, delay_ms: 6 })
}

test "an overloaded line still gives the slowest request its turn" {
  plan = [request(0, 100, :ms100), request(200, 201, :s10)]
  expect first_cycle(plan, slow_link).any(it => it.request.rate == :s10)
}

test "turns that were missed aren't made up" {
  // They follow each other without a rest, and the 42nd is the first to start after 9.9 s.
  expect first_cycle([request(0, 100, :ms100)], slow_link).size == 42
}

test "an alarm is overdue at exactly two periods, and that's its request's turn in the period" {
  plan = [request(0, 1, :ms500), request(50, 51, :s1)]
  alarms = [WatchedAlarm { need: need(50, 51, :s1), since_us: 0 }]
  (start_us, words) = each((1_999_999, [0, 50, 0, 0]), (2_000_000, [50, 0, 0, 0]))
  var line = Line(plan, slow_link, alarms: alarms, start_us: start_us)
  for word in words { expect line.send_next()?.request.span.start == word }
}

test "the cycle ends though overdue alarms fill the line" {
  plan = [request(0, 1, :ms100), request(50, 51, :ms100), request(90, 91, :s1)]
  alarms = [need(0, 1, :ms100), need(50, 51, :ms100)]
  exchanges = first_cycle(plan, Link { ..slow_link, delay_ms: 200 }, alarms: alarms)

  // Each takes 217.188 ms, so the 47th is the last to start within ten seconds.
  expect exchanges.size == 47 and exchanges.all(it => it.is_late and it.request.rate == :ms100)
}

type Words = Int where 1 <= it <= 40

test "a plan that's on time answers each request in every period, cycle after cycle" (
  sizes: [(Words, Rate); 3],
  link: Link,
) {
  plan = List.filled_by(3, i => request(i * 100, i * 100 + sizes[i].0, sizes[i].1))
  if not is_on_time(plan, link) {
    expect first_cycle(plan, link).any(it => it.is_late)
    return
  }

  var line = Line(plan, link), answers = [0; 3], last_end_us = 0
  while last_end_us < 3 * cycle_us {
    exchange = line.send_next() else panic("the plan isn't empty")
    edit count = answers[exchange.request.span.start / 100]
    period_us = exchange.request.rate.period_ms * 1000
    expect max(last_end_us, count * period_us) <= exchange.start_us
    expect exchange.end_us <= (count + 1) * period_us
    count += 1
    last_end_us = exchange.end_us
  }
}
