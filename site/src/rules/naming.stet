// Names for new things.

// The first of "Gauge 1", "Gauge 2" and so on that isn't taken.
pub fn unused_name(stem: Str, taken: [Text]) -> Text {
  var number = 1
  while taken.has("{stem} {number}") { number += 1 }
  "{stem} {number}"
}

expect unused_name("Gauge", ["Gauge 1", "Gauge 3"]) == "Gauge 2"
