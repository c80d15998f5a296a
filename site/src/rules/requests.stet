// Requests, and the gate that every plan goes through. Whatever is proposed, the plan that comes
// out serves every need with legal requests.
import ./memory { Controller, Span }
import ./rate { Rate }

// Some words that have to be read together, at least this often.
pub data Need { span: Span, rate: Rate }

pub data Request { span: Span, rate: Rate }

pub fn Request.serves(self, need: Need) -> Bool {
  @span.contains(need.span) and @rate.period_ms <= need.rate.period_ms
}

// `values` has the span of every value in the project, whichever screen it's on.
pub fn is_legal(span: Span, controller: Controller, values: [Span]) -> Bool {
  controller.allows(span) and not values.any(value => span.splits(value))
}

// Drops each proposed request that's illegal, and gives each need that's left over its own request.
pub fn secure(
  proposed: [Request],
  needs: [Need],
  controller: Controller,
  values: [Span],
) -> List<Request> {
  proved require every need in needs { is_legal(need.span, controller, values) }
  claim every need in needs {
    any request in result { request.serves(need) }
  }

  claim every request in result { is_legal(request.span, controller, values) }

  var plan = proposed.filter(request => is_legal(request.span, controller, values))
  for need in needs {
    if not plan.any(request => request.serves(need)) {
      plan.push(Request { span: need.span, rate: need.rate })
    }
  }

  plan
}
