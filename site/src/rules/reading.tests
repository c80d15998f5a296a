import ./fixtures { checked_small_project }

fn reading_of(numbers: [F64]) -> Reading {
  samples = numbers.map(number => Sample { at_ms: 0, number })
  Reading { value: checked_small_project().values[0], samples, now_ms: 0 }
}

test "the newest number is shown, with decimals that suit its range" {
  reading = reading_of([9.0, 1234.567])
  expect reading.text(Quantity { format: :float32, high: 0.999 }) == "1234.567"
  expect reading.text(Quantity { format: :float32, high: 1 }) == "1234.57"
  expect reading.text(Quantity { format: :float32, high: 10 }) == "1234.57"
  expect reading.text(Quantity { format: :float32, high: 500 }) == "1234.6"
  expect reading.text(Quantity { format: :int16, high: 10 }) == "1,235"
  expect reading_of([]).text(Quantity { format: :int16 }) == "– – –"
}

test "a level is measured from the bottom of the range, and stops at its ends" {
  quantity = Quantity { format: :float32, low: -20, high: 60 }
  expect [-50.0, 0.0, 40.0, 99.0].map(it => reading_of([it]).level(quantity))
    == [0.0, 0.25, 0.75, 1.0]
}
