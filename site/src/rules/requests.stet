// Requests, and the gate that every plan goes through. Whatever is proposed, the plan that comes
// out serves every need with legal requests.
import ./memory { Controller, Span }
import ./rate { Rate }

// Some words that have to be read together, at least this often.
pub data Need { span: Span, rate: Rate }

pub data Request { span: Span, rate: Rate }

pub fn Request.serves(self, need: Need) -> Bool {
  @span.contains(need.span) and @rate.period_ms <= need.rate.period_ms
}

// No two values overlap in part. So a request that begins where one does, and ends where one does,
// can't split any, even on another screen.
pub fn is_legal(span: Span, controller: Controller, needs: [Need]) -> Bool {
  controller.allows(span)
    and needs.any(need => need.span.start == span.start)
    and needs.any(need => need.span.end == span.end)
}

// Drops each proposed request that's illegal, and gives each need that's left over its own request.
pub fn secure(proposed: [Request], needs: [Need], controller: Controller) -> List<Request> {
  claim every need in needs {
    any request in result { request.serves(need) }
  }

  claim if every need in needs { controller.allows(need.span) } {
    every request in result { is_legal(request.span, controller, needs) }
  }

  var plan = proposed.filter(request => is_legal(request.span, controller, needs))
  for need in needs {
    if not plan.any(request => request.serves(need)) {
      plan.push(Request { span: need.span, rate: need.rate })
    }
  }

  plan
}
