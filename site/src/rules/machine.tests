import ./fixtures { checked_small_project }

fn named(name: Str) -> Value {
  checked_small_project().values.first_where(it => it.name() == name) else panic("no such value")
}

test "a number stays in its range" (at_ms: u32) {
  machine = Machine(checked_small_project().values)
  for name in ["Pressure", "Feed", "Pump: Hours"] {
    expect 0.0 <= machine.read(named(name), at_ms) <= 100.0
  }
}

test "two widgets on one address agree, though their ranges differ" {
  pressure = named("Pressure")
  twin = Value {
    ..pressure,
    owner_id: 99,
    kind: :number(Quantity { format: :float32, high: 5000 }),
  }

  machine = Machine([pressure, twin])
  expect machine.read(twin, 1234) == machine.read(pressure, 1234)
}

test "a motor's fault stops that motor, and nothing else" {
  var machine = Machine(checked_small_project().values)
  watched = ["Pump: Fault", "Pump: Running", "Pump: Speed", "Pressure", "Door open"].map(named)
  expect watched.map(it => machine.read(it, 0) > 0.0) == [false, true, true, true, false]
  machine.set_tripped(watched[0], true)
  expect watched.map(it => machine.read(it, 0) > 0.0) == [true, false, false, true, false]
}
