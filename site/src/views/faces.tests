import ../rules/fixtures { checked_small_project }
import ../rules/reading { Sample }

test "a trend ends at the right edge, with high values at the top" {
  samples: List<Sample> = [
    Sample { at_ms: 20_000, number: 25.0 },
    Sample { at_ms: 35_000, number: 100.0 },
  ]
  reading = Reading { value: checked_small_project().values[1], samples, now_ms: 35_000 }
  expect trend_points(reading, Quantity { format: :int16 }) == "150.0,75.0 300.0,0.0"
}
