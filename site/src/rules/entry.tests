import ./memory { Address }

expect in_range<Address>(0) == 0 and in_range<Address>(4095) == 4095

test "a number outside its range gets its type's sentence" {
  expect in_range<Address>(each(-1, 4096, Int.max_value())) fails OutOfRange {
    reason: "The controller has words 0 to 4095.",
  }
}
