import ./estimate { estimate }

test "the sample has one screen to mend" {
  expect List.filled_by(3, index => estimate(sample(), index).plan.verdict)
    == [:fresh, :overloaded, :fresh]
}
