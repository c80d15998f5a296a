// Finds the requests that keep the line least busy.
//
// A slow value can ride along in a fast request, and a fast request can lie inside a slow one. But
// two requests never need to overlap in part, since the slower could be cut short. So the cheapest
// plan is a chain of requests, each with a chain of faster ones inside it. The search builds those
// chains for every run of neighboring values, one rate at a time, beginning with the fastest.
import ./link { Link }
import ./memory { Controller, SizeLimit, Span }
import ./rate { Rate }
import ./requests { Need, Request }

// Requests for a run of values, and the time that they take in a cycle.
data Cover { busy_us: Int = 0, requests: List<Request> = [] }

// `pieces[first][n]` covers values `first` to `first + n` with one request, and any faster ones
// inside it. A row ends where the controller would refuse that request.
type Pieces = List<List<Cover>>

// Finding the pieces is the slow part, and they serve for any lower size limit too.
pub type Search { values: List<Need>, pieces: Pieces, slowest: Rate? }

// Any two needs must have the same words or no words in common, and each must be allowed alone.
pub fn Search.new(needs: [Need], controller: Controller, link: Link) -> Search {
  values = in_address_order(needs)
  var pieces: Pieces = List.filled(values.size, List<Cover>())
  var faster: Rate? = none
  for rate in Rate.all.filter(rate => values.any(value => value.rate == rate)) {
    // A row is built from itself and the later rows, which still have only the faster rates.
    for first in 0..values.size {
      run = values[first..first + reach(values[first..], controller)]
      insides = chains(run, pieces[first..], faster, controller.size_limit)
      offer(edit pieces[first], run, insides, rate, link)
    }

    faster = rate
  }

  Search { values, pieces, slowest: faster }
}

// No request is longer than this limit, or than the controller's.
pub fn Search.cheapest_requests(self, size_limit: SizeLimit) -> List<Request> {
  chains(@values, @pieces, @slowest, size_limit)[@values.size].requests
}

pub spec fn has_as_fast(needs: [Need], wanted: Need) -> Bool {
  any need in needs {
    need.span == wanted.span and need.rate.period_ms <= wanted.rate.period_ms
  }
}

// Keeps only the fastest need for each span.
pub fn in_address_order(needs: [Need]) -> List<Need> {
  claim every kept in result { needs.has(kept) }
  claim every need in needs { has_as_fast(result, need) }

  in_order = needs.sorted_by(need => (need.span.start, need.rate.period_ms))
  var values = List<Need>()
  for index, need in in_order {
    invariant every kept in values {
      any at in 0..index { in_order[at] == kept }
    }

    invariant every at in 0..index { has_as_fast(values, in_order[at]) }

    if values.last()?.span != need.span { values.push(need) }
  }

  values
}

// How many of the first values fit in one request.
fn reach(values: [Need], controller: Controller) -> Int {
  start = values[0].span.start
  values.find_where(value => not controller.allows(Span { start, end: value.span.end }))
    else values.size
}

// Item n is the cheapest chain of pieces that serves the first n values. It may skip values that
// are slower than `slowest`, since a request around the chain will serve those.
fn chains(
  values: [Need],
  pieces: [List<Cover>],
  slowest: Rate?,
  size_limit: SizeLimit,
) -> List<Cover> {
  rate = slowest else return List.filled(values.size + 1, Cover {})
  var covers: List<Cover> = [Cover {}]
  for last, value in values {
    earliest = values.partition_point(it => value.span.end - it.span.start > size_limit)
    extended = end_with_piece(covers, pieces, earliest)
    may_skip = value.rate.period_ms > rate.period_ms
    covers.push(
      if may_skip and covers[last].busy_us <= extended.busy_us {
        copy covers[last]
      } else {
        extended
      }
    )
  }

  covers
}

// The cheapest way to serve one more value than the last of `covers` does, by a piece that ends
// there and starts no sooner than `earliest`.
fn end_with_piece(covers: [Cover], pieces: [List<Cover>], earliest: Int) -> Cover {
  last = covers.size - 1
  var best = last, least_us = Int.max_value()
  for start in reverse earliest..=last {
    piece = pieces[start].get(last - start) else break
    busy_us = covers[start].busy_us + piece.busy_us
    if busy_us <= least_us { (best, least_us) = (start, busy_us) }
  }

  Cover { busy_us: least_us, requests: covers[best].requests + pieces[best][last - best].requests }
}

// Tries a request at this rate for each beginning of the run, and keeps it wherever it's cheaper.
fn offer(edit row: List<Cover>, run: [Need], insides: [Cover], rate: Rate, link: Link) {
  for last, value in run {
    request = Request { span: Span { start: run[0].span.start, end: value.span.end }, rate }
    inside = insides[last + 1]
    busy_us = link.busy_us(request) + inside.busy_us
    if last == row.size { row.push(Cover { busy_us: Int.max_value() }) }
    if busy_us < row[last].busy_us {
      row[last] = Cover { busy_us, requests: [request] + inside.requests }
    }
  }
}
