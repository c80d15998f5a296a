import ./memory { Address }

expect in_range<Address>(0) == 0 and in_range<Address>(4095) == 4095

test "a number outside its range gets its type's sentence" {
  expect in_range<Address>(each(-1, 4096, Int.max_value())) fails BadEntry {
    reason: "The controller has words 0 to 4095.",
  }
}

test "a whole number may have spaces around it, and its language's mark for a thousand" {
  expect whole_number(each("1006", " +1006 ", "1,006", "１００６"), ".") == 1006
  expect whole_number("1.006", ",") == 1006 and whole_number("1,006", ",") is none
  expect whole_number(each("", "abc", "1.006", "1,6", "0,006", ",006", "1e3", "0x10"), ".") is none
}
