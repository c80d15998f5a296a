// Cuts the memory into the stretches that a plan reads, so that a map can leave out the rest.
import ./memory { Span }
import ./requests { Request }

// Requests are drawn together if they're this near, as long as the stretch stays short.
const widest_gap = 8
const longest_stretch = 40

// Requests that overlap are in different lanes.
pub data Bar { request: Request, lane: Int }

pub data Stretch { span: Span, bars: List<Bar> }

pub fn stretches(plan: [Request]) -> List<Stretch> {
  var found = List<Stretch>()
  for request in plan.sorted_by(it => (it.span.start, -it.span.end)) {
    if not (found.last() is some(last) and last.has_room_for(request.span)) {
      found.push(Stretch { span: request.span, bars: [] })
    }

    found[found.size - 1].add(request)
  }

  found
}

fn Stretch.has_room_for(self, next: Span) -> Bool {
  @span.overlaps(next)
    or (next.start - @span.end <= widest_gap and next.end - @span.start <= longest_stretch)
}

fn Stretch.add(edit self, request: Request) {
  var lane = 0
  while @bars.any(bar => bar.lane == lane and bar.request.span.overlaps(request.span)) { lane += 1 }
  @bars.push(Bar { request, lane })
  @span.end = max(@span.end, request.span.end)
}

test "near requests share a stretch, and one inside another is drawn below it" {
  plan = [(10, 12), (10, 20), (28, 30), (39, 40)].map(((start, end)) => Request {
    span: Span { start, end },
    rate: :s1,
  })

  found = stretches(plan)
  expect found.map(it => it.span.text()) == ["10–29", "39"]
  expect found[0].bars.map(it => (it.request.span.text(), it.lane))
    == [("10–19", 0), ("10–11", 1), ("28–29", 0)]
}
