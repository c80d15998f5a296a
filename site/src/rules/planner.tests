import ./fixtures { cheapest_requests, need }
import ./rate { Rate }

const slow_link = Link { speed: :b9600, delay_ms: 0 }
const controller = Controller { size_limit: 125 }

// One fast word, and far from it a hundred words that change slowly.
fn needs_with_table_at(rate: Rate) -> List<Need> {
  [need(0, 1, :ms100)] + List.filled_by(50, i => need(500 + 2 * i, 502 + 2 * i, rate))
}

test "a long request is cut up so that a fast one isn't held up" {
  needs = needs_with_table_at(:s10)
  expect not is_on_time(cheapest_requests(needs, controller, slow_link), slow_link)
  proposal = propose(needs, controller, slow_link)
  expect proposal.size_limit < 100 and is_on_time(proposal.requests, slow_link)
}

// The fast word takes 50.4 ms of every 100. One request for the other twelve would take 100.8 ms,
// so the fast word's second answer would come at 201.5 ms. With ten, it comes at 192.4 ms.
test "short requests are cut up too, even on a busy line" {
  link = Link { speed: :b4800, delay_ms: 16 }
  proposal = propose(needs_with_table_at(:s10)[..7], controller, link)
  expect proposal.requests.map(it => it.span.size()).sorted() == [1, 2, 10]
  expect is_on_time(proposal.requests, link)
}

test "the cheapest requests are kept if they're on time, or if nothing would be" {
  for (rate, link) in [(Rate.s10, Link { speed: :b115200, delay_ms: 0 }), (Rate.ms100, slow_link)] {
    proposal = propose(needs_with_table_at(rate), controller, link)
    expect proposal.size_limit == 125
    expect proposal.requests.map(it => it.span.text()).sorted() == ["0", "500–599"]
  }
}

test "a screen is cured when only a limit of 7 or 8 would do it" {
  link = Link { speed: :b4800, delay_ms: 12 }
  needs = [
    need(1, 2, :ms100), need(4, 5, :ms250), need(7, 11, :ms250), need(11, 13, :s1),
    need(16, 20, :s1),
  ]
  expect is_on_time(cheapest_requests(needs, Controller { size_limit: 7 }, link), link)
  expect is_on_time(propose(needs, Controller { size_limit: 32 }, link).requests, link)
}

type Gap = Int where 0 <= it <= 3
type Words = Int where 1 <= it <= 4
type Limit = Int where 4 <= it <= 32
data Neighbor { gap: Gap, words: Words, rate: Rate }

// Few delays leave a screen late but not overloaded, so each case tries all that might.
test "no size limit that could be typed in gives a cheaper plan that's on time" (
  neighbors: [Neighbor; 5],
  size_limit: Limit,
) {
  set_time_limit(120s)
  var needs: List<Need> = [need(0, 1, :ms100)], end = 1
  for neighbor in neighbors {
    start = end + neighbor.gap
    end = start + neighbor.words
    needs.push(need(start, end, neighbor.rate.slower() else :ms250))
  }

  for delay_ms in 0..=32 by 2 {
    link = Link { speed: :b4800, delay_ms }
    plans = List.filled_by(
      size_limit - 3,
      i => cheapest_requests(needs, Controller { size_limit: size_limit - i }, link),
    )
    proposal = propose(needs, Controller { size_limit }, link)
    if plans.first_where(plan => is_on_time(plan, link)) is some(best) {
      expect is_on_time(proposal.requests, link)
      expect link.total_busy_us(proposal.requests) == link.total_busy_us(best)
      expect proposal.requests.all(request => request.span.size() <= proposal.size_limit)
    } else {
      expect proposal.requests == plans[0] and proposal.size_limit == size_limit
    }
  }
}
