// Whether the line has time for a plan.
import ./link { cycle_us }
import ./schedule { Exchange }

// Above this, there's little room left for a retry or for an operator's command.
const comfortable_us = cycle_us * 8 / 10

pub table Verdict | label: Str   | is_fresh: Bool {
  fresh           | "Fresh"      | true
  tight           | "Tight"      | true
  late            | "Late"       | false
  overloaded      | "Overloaded" | false
}

pub fn verdict_on(busy_us: Int, exchanges: [Exchange]) -> Verdict {
  if busy_us > cycle_us { return :overloaded }
  if exchanges.any(exchange => exchange.is_late) { return :late }
  if busy_us > comfortable_us { :tight } else { :fresh }
}
