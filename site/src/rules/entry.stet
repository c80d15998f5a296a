// A number that a person has typed, which may be outside its field's range.
import fields

data Entry<T> { number: T }
Entry<T: fields.Fields> is fields.Fields

pub data OutOfRange { reason: Text }

// The reason is the sentence that the type gives with its range, so that's written only once.
pub fn in_range<T: fields.Fields + Owned>(typed: Int) -> T fails OutOfRange {
  var texts = Map<Text, Text>()
  texts["number"] = "{typed}"
  if fields.read<Entry<T>>(texts) is some(entry) { return entry.number }
  problems = fields.inspect<Entry<T>>(texts).filter_map(field => field.problem)
  fail OutOfRange { reason: "{problems[0]}" }
}
