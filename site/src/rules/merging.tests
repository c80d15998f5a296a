import ./fixtures { cheapest_requests, need }
import ./memory { Zone }
import ./requests { secure }

const line = Link { speed: :b19200, delay_ms: 10 }
const roomy = Controller { size_limit: 32 }

fn merged(needs: [Need], controller: Controller = roomy) -> List<Text> {
  cheapest_requests(needs, controller, line).map(it => "{it.span.text()} at {it.rate.label}")
}

expect merged([]).is_empty()

// A request costs as much as 15.2 words on this line.
test "a gap is read only if that's cheaper than a second request" {
  expect merged([need(0, 1, :s1), need(16, 17, :s1)]) == ["0–16 at 1 s"]
  expect merged([need(0, 1, :s1), need(17, 18, :s1)]) == ["0 at 1 s", "17 at 1 s"]
}

test "a value that's shown twice is read once, at the faster rate" {
  expect merged([need(4, 6, :s2), need(4, 6, :ms250)]) == ["4–5 at 250 ms"]
}

test "a slow value rides along with a fast neighbor" {
  expect merged([need(1, 2, :s1), need(0, 1, :ms500)]) == ["0–1 at 500 ms"]
}

test "a fast request can lie inside a slow one" {
  needs = [need(0, 2, :s2), need(5, 6, :ms100), need(9, 11, :s2)]
  expect merged(needs) == ["0–10 at 2 s", "5 at 100 ms"]
}

test "a forbidden word keeps neighbors apart" {
  controller = Controller { size_limit: 32, forbidden: [Zone { first: 1, last: 1, reason: "" }] }
  expect merged([need(0, 1, :s1), need(2, 3, :s1)], controller: controller)
    == ["0 at 1 s", "2 at 1 s"]
}

test "the size limit falls between two values" {
  needs = [need(0, 4, :s1), need(4, 6, :s1)]
  expect merged(needs, controller: Controller { size_limit: 5 }) == ["0–3 at 1 s", "4–5 at 1 s"]
  expect merged(needs, controller: Controller { size_limit: 6 }) == ["0–5 at 1 s"]
}

// Tries every request that could serve the first need, and then every plan for the needs left over.
fn least_by_trying_all(waiting: [Need], all: [Need], controller: Controller, link: Link) -> Int {
  first = waiting.first() else return 0
  var least = Int.max_value()
  for from in all.filter(it => it.span.start <= first.span.start) {
    for to in all.filter(it => it.span.end >= first.span.end) {
      for rate in Rate.all.filter(it => it.period_ms <= first.rate.period_ms) {
        request = Request { span: Span { start: from.span.start, end: to.span.end }, rate }
        if not controller.allows(request.span) { continue }
        rest = waiting.filter(it => not request.serves(it))
        least = min(least, link.busy_us(request) + least_by_trying_all(rest, all, controller, link))
      }
    }
  }

  least
}

type Gap = Int where 0 <= it <= 12
type Words = Int where 1 <= it <= 4
type Limit = Int where 4 <= it <= 48
data Neighbor { gap: Gap, words: Words, rate: Rate, is_gap_forbidden: Bool }

test "no plan is cheaper, and the gate has nothing to mend" (
  neighbors: [Neighbor; 4],
  size_limit: Limit,
  link: Link,
) {
  set_time_limit(120s)
  var needs = List<Need>(), controller = Controller { size_limit }, end = 0
  for neighbor in neighbors {
    if neighbor.is_gap_forbidden and neighbor.gap > 6 {
      controller.forbidden.push(Zone { first: end, last: end, reason: "" })
    }

    start = end + neighbor.gap
    end = start + neighbor.words
    needs.push(need(start, end, neighbor.rate))
  }

  plan = cheapest_requests(needs.reversed(), controller, link)
  expect link.total_busy_us(plan) == least_by_trying_all(needs, needs, controller, link)
  if not needs.all(it => requests.is_legal(it.span, controller, needs)) {
    panic("the values are apart")
  }

  expect secure(plan, needs, controller) == plan
}
