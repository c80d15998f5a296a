// Chooses the requests for a set of needs.
import ./link { Link, cycle_us }
import ./memory { Controller, SizeLimit }
import ./merging { Search }
import ./requests { Need, Request }
import ./schedule { is_on_time }

// The planner's guess, which nothing has checked. `plan_for` makes a Plan of it.
pub data Proposal { requests: List<Request>, size_limit: SizeLimit }

// Proposes the cheapest requests, unless they'd be late and shorter ones wouldn't.
pub fn propose(needs: [Need], controller: Controller, link: Link) -> Proposal {
  search = Search(needs, controller, link)
  cheapest = search.cheapest_requests(controller.size_limit)
  var requests = copy cheapest, size_limit = controller.size_limit
  while not is_on_time(requests, link) {
    longest = requests.map(request => request.span.size()).max() else 0

    // Shorter requests never cost less in all, so they can't rescue a line that's overloaded.
    if longest <= 4 or link.total_busy_us(requests) > cycle_us {
      return Proposal { requests: cheapest, size_limit: controller.size_limit }
    }

    // No limit is skipped, since the ones that work can lie between two that don't.
    size_limit = longest - 1
    requests = search.cheapest_requests(size_limit)
  }

  Proposal { requests, size_limit }
}
