import ./memory { SizeLimit }
import ./project { bound_text }

expect read_whole<Address>("0", ".") == 0 and read_whole<Address>("4095", ".") == 4095

test "a number outside its range gets its type's sentence" {
  expect read_whole<Address>("{each(-1, 4096, Int.max_value())}", ".") fails BadEntry {
    reason: "The controller has words 0 to 4095.",
  }
}

test "text that isn't a whole number gets its type's range" {
  expect read_whole<SizeLimit>("x", ".") fails BadEntry {
    reason: "This field takes a whole number from 4 to 125.",
  }
}

test "a whole number may have spaces around it, and its language's mark for a thousand" {
  expect whole_number(each("1006", " +1006 ", "1,006", "１００６"), ".") == 1006
  expect whole_number("1.006", ",") == 1006 and whole_number("1,006", ",") is none
  expect whole_number(each("", "abc", "1.006", "1,6", "0,006", ",006", "1e3", "0x10"), ".") is none
}

fn bound_or_reason(typed: Str) -> Text {
  bound_text(read_bound(typed) catch refusal { return refusal.reason })
}

test "a scale's end has up to three decimals, after a point or a comma" {
  expect ["1,6", " 1.600 ", "-,005", "+7.", "1,000", "100", "-999999999"].map(bound_or_reason)
    == ["1.6", "1.6", "-0.005", "7", "1", "100", "-999999999"]
  expect bound_or_reason(each("1.6005", "1,6000")).starts_with("Three decimals is the most")
  expect bound_or_reason(each("999999999.001", "9".repeat(30))).starts_with("That has too many")
  expect bound_or_reason(each("", "-", ".", "abc", "1e3", "1.000,5", "1.-5", "--1"))
    .starts_with("This field takes a number")
}

test "a scale's end reads back as it's shown" (bound: Bound) {
  expect read_bound(bound_text(bound)) == bound
}

test "a new scale changes nothing else, unless it's upside down" (
  quantity: Quantity,
  low: Bound,
  high: Bound,
) {
  if low < high {
    expect with_scale(quantity, low, high) == Quantity { ..quantity, low, high }
  } else {
    expect with_scale(quantity, low, high) fails BadEntry {
      reason: "The minimum has to be less than the maximum.",
    }
  }
}

test "a forbidden range is taken as it's given, unless it's backward" (
  first: Address,
  last: Address,
  reason: Text,
) {
  if first <= last {
    expect zone_of(first, last, reason) == Zone { first, last, reason }
  } else {
    expect zone_of(first, last, reason) fails BadEntry {
      reason: "The last word can't come before the first.",
    }
  }
}
