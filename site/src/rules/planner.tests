import ./memory { Span }
import ./rate { Rate }

const slow_link = Link { speed: :b9600, delay_ms: 0 }
const controller = Controller { size_limit: 125 }

// One fast word, and far from it a hundred words that change slowly.
fn needs_with_table_at(rate: Rate) -> List<Need> {
  table_needs =
    List.filled_by(50, i => Need { span: Span { start: 500 + 2 * i, end: 502 + 2 * i }, rate })
  [Need { span: Span { start: 0, end: 1 }, rate: :ms100 }] + table_needs
}

test "a long request is cut up so that a fast one isn't held up" {
  needs = needs_with_table_at(:s10)
  expect not is_on_time(cheapest_requests(needs, controller, slow_link), slow_link)
  proposal = propose(needs, controller, slow_link)
  expect proposal.size_limit < 100 and is_on_time(proposal.requests, slow_link)
}

// The fast word takes 50.4 ms of every 100. One request for the other twelve would take 100.8 ms,
// so the fast word's second answer would come at 201.5 ms.
test "short requests are cut up too, even on a busy line" {
  link = Link { speed: :b4800, delay_ms: 16 }
  proposal = propose(needs_with_table_at(:s10)[..7], controller, link)
  expect proposal.requests.map(it => it.span.size()).sorted() == [1, 4, 8]
  expect is_on_time(proposal.requests, link)
}

test "the cheapest requests are kept if they're on time, or if nothing would be" {
  for (rate, link) in [(Rate.s10, Link { speed: :b115200, delay_ms: 0 }), (Rate.ms100, slow_link)] {
    proposal = propose(needs_with_table_at(rate), controller, link)
    expect proposal.size_limit == 125
    expect proposal.requests.map(it => it.span.text()).sorted() == ["0", "500–599"]
  }
}

fn need(start: Size, end: Size, rate: Rate) -> Need { Need { span: Span { start, end }, rate } }

test "a screen is cured when only a limit of 7 or 8 would do it" {
  link = Link { speed: :b4800, delay_ms: 12 }
  needs = [
    need(1, 2, :ms100), need(4, 5, :ms250), need(7, 11, :ms250), need(11, 13, :s1),
    need(16, 20, :s1),
  ]
  expect is_on_time(cheapest_requests(needs, Controller { size_limit: 7 }, link), link)
  expect is_on_time(propose(needs, Controller { size_limit: 32 }, link).requests, link)
}
