// A make-believe machine, which gives the controller's memory its values.
import ./project { Quantity }
import ./values { Value }

// A number in memory, or one bit of a word.
pub data Point { address: Int, bit: Int? }

pub fn point_of(value: Value) -> Point {
  Point { address: value.span.start, bit: if value.kind is :bit(bit) { bit } else { none } }
}

// Several values may read one point. Only one of them, its model, decides how the point behaves,
// so that they all agree.
pub type Machine { models: Map<Point, Value>, tripped: List<Point> = [] }

pub fn Machine.new(values: [Value]) -> Machine {
  var models = Map<Point, Value>()
  for value in values.sorted_by(it => (not it.is_alarm, it.part_name is none)) {
    _ = models.get_or_insert(point_of(value), value)
  }

  Machine { models }
}

pub fn Machine.is_tripped(self, alarm: Value) -> Bool { @tripped.has(point_of(alarm)) }

pub fn Machine.set_tripped(edit self, alarm: Value, is_tripped: Bool) {
  @tripped.retain(point => point != point_of(alarm))
  if is_tripped { @tripped.push(point_of(alarm)) }
}

// What the controller holds for a value at this time. A bit is 0 or 1.
pub fn Machine.read(self, value: Value, at_ms: Int) -> F64 {
  point = point_of(value)
  model = @models[point]
  seconds = F64(at_ms) / 1000.0
  is_stopped = @tripped.any(it => @models[it].owner_id == model.owner_id)
  match model.kind {
    :bit(_) if model.is_alarm => as_number(@tripped.has(point))
    :bit(_) if model.part_name is not none => as_number(not is_stopped)
    :bit(bit) => as_number(wave(point.address + 7 * bit, seconds) > 0.5)
    :number(quantity) if quantity.format is :int32 | :float64 =>
      count(quantity, point.address, seconds)
    // A motor that has stopped is still warm.
    :number(quantity) if is_stopped and not quantity.unit.contains("°") => scaled(quantity, 0.0)
    :number(quantity) => scaled(quantity, wave(point.address, seconds))
  }
}

fn as_number(is_on: Bool) -> F64 {
  if is_on { 1.0 } else { 0.0 }
}

// Wanders between 0.25 and 0.91, differently for each seed.
fn wave(seed: Int, seconds: F64) -> F64 {
  phase = F64(seed) * 2.4
  pace = 0.35 + F64(seed % 7) * 0.04
  slow = (seconds * pace + phase).sin()
  quick = (seconds * pace * 3.7 + phase * 1.3).sin()
  0.58 + 0.25 * slow + 0.08 * quick
}

// The wide formats hold totals, which only rise.
fn count(quantity: Quantity, seed: Int, seconds: F64) -> F64 {
  scaled(quantity, min(0.8 * wave(seed, 0.0) + seconds / 50_000.0, 1.0))
}

fn scaled(quantity: Quantity, fraction: F64) -> F64 {
  number = F64(quantity.low) + fraction * F64(quantity.high - quantity.low)
  match quantity.format {
    :int16 => number.round().clamp(-32_768.0, 32_767.0)
    :int32 => number.round()
    :float32 | :float64 => number
  }
}
