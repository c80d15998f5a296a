// What the panel knows of a value, which is all that a widget draws from.
import ./machine { Machine }
import ./project { Quantity }
import ./values { Value }

// How far back a trend goes.
pub const trend_ms = 30_000

pub data Sample { at_ms: Int, number: F64 }

// The samples are oldest first. There are none until the value has been read.
pub data Reading { value: Value, samples: List<Sample>, now_ms: Int, is_stale: Bool = false }

// A value as it would look on a perfect line, for drawing a screen while it's being edited.
pub fn still_reading(value: Value, machine: Machine) -> Reading {
  period_ms = max(value.rate.period_ms, 250)
  samples = List.filled_by(trend_ms / period_ms + 1, i => Sample {
    at_ms: i * period_ms,
    number: machine.read(value, i * period_ms),
  })

  Reading { value, samples, now_ms: trend_ms }
}

pub fn blank_reading(value: Value) -> Reading { Reading { value, samples: [], now_ms: 0 } }

pub fn Reading.number(self) -> F64? { @samples.last()?.number }

pub fn Reading.is_on(self) -> Bool { @number() == 1.0 }

// How far up its range the newest number is, from 0 to 1.
pub fn Reading.level(self, quantity: Quantity) -> F64 {
  level_of(@number() else return 0.0, quantity)
}

pub fn level_of(number: F64, quantity: Quantity) -> F64 {
  ((number - F64(quantity.low)) / F64(quantity.high - quantity.low)).clamp(0.0, 1.0)
}

// A float gets more decimals the narrower its range is.
pub fn Reading.text(self, quantity: Quantity) -> Text {
  number = @number() else return "– – –"
  range = F64(quantity.high - quantity.low)
  if quantity.format is :int16 | :int32 or range > 500.0 {
    return number.round().to_int_clamped().with_commas()
  }

  number.to_fixed(if range < 1.0 { 3 } else if range <= 10.0 { 2 } else { 1 })
}
