import ./memory { Address }
import ./project { bound_text }

expect in_range<Address>(0) == 0 and in_range<Address>(4095) == 4095

test "a number outside its range gets its type's sentence" {
  expect in_range<Address>(each(-1, 4096, Int.max_value())) fails BadEntry {
    reason: "The controller has words 0 to 4095.",
  }
}

test "a whole number may have spaces around it, and its language's mark for a thousand" {
  expect whole_number(each("1006", " +1006 ", "1,006", "１００６"), ".") == 1006
  expect whole_number("1.006", ",") == 1006 and whole_number("1,006", ",") is none
  expect whole_number(each("", "abc", "1.006", "1,6", "0,006", ",006", "1e3", "0x10"), ".") is none
}

fn bound_or_reason(typed: Str) -> Text {
  bound_text(read_bound(typed) catch refusal { return refusal.reason })
}

test "a scale's end has up to three decimals, after a point or a comma" {
  expect ["1,6", " 1.600 ", "-,005", "+7.", "1,000", "100", "-999999999"].map(bound_or_reason)
    == ["1.6", "1.6", "-0.005", "7", "1", "100", "-999999999"]
  expect bound_or_reason(each("1.6005", "1,6000")).starts_with("Three decimals is the most")
  expect bound_or_reason(each("999999999.001", "9".repeat(30))).starts_with("That has too many")
  expect bound_or_reason(each("", "-", ".", "abc", "1e3", "1.000,5", "1.-5", "--1"))
    .starts_with("This field takes a number")
}

test "a scale's end reads back as it's shown" (bound: Bound) {
  expect read_bound(bound_text(bound)) == bound
}
