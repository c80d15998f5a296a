// Reads what a person has typed. Each range and each refusal comes from the type that's wanted, so
// that no field has to repeat it.
import fields
import unicode
import ./memory { Address, Zone }
import ./project { Bound, Quantity, Thousandths }

data Entry<T> { number: T }
Entry<T: fields.Fields> is fields.Fields

pub data BadEntry { reason: Text }

// Builds a record from the texts of its fields, or fails with the sentence of the rule that's
// broken.
fn built<R: fields.Fields + Owned>(named: [(Text, Text)]) -> R fails BadEntry {
  texts = Map.of_pairs(named)
  if fields.read<R>(texts) is some(record) { return record }
  problems = fields.inspect<R>(texts).filter_map(field => field.problem)
  fail BadEntry { reason: "{problems[0]}" }
}

pub fn read_name(typed: Str) -> Text fails BadEntry {
  name = unicode.trim(typed)
  if name.is_empty() { fail BadEntry { reason: "A name can't be blank." } }
  name
}

// An Int with a range, such as Bit. Its ends are read from the type's own `where`.
pub trait Ranged: fields.Fields + Owned reads { ends() -> (Int, Int) uses nothing }

every wrapper of Int is Ranged {
  fn ends() -> (Int, Int) {
    range = Self.facts.rules[0].range else panic("its rule is a range")
    (range.low?.whole else panic("it has a least"), range.high?.whole else panic("it has a most"))
  }
}

pub fn read_whole<T: Ranged>(typed: Str, decimal_mark: Str) -> T fails BadEntry {
  (least, most) = T.ends()
  number = whole_number(typed, decimal_mark)
    else fail BadEntry { reason: "This field takes a whole number from {least} to {most}." }
  built<Entry<T>>([("number", "{number}")]).number
}

// A thousand may be written as in the person's language, with the mark that isn't its decimal one.
fn whole_number(typed: Str, decimal_mark: Str) -> Int? {
  plain = unicode.nfkc(unicode.trim(typed))
  (thousands, rest) = plain.cut_text(if decimal_mark == "," { "." } else { "," })
  if rest is some(units) and units.size == 3 and thousands.to_int() is some(1..=999) {
    return "{thousands}{units}".to_int()
  }

  plain.to_int()
}

const bounds_taken = "This field takes a number from -999999999 to 999999999."

// A point or a comma always begins the decimals, whatever the person's language.
pub fn read_bound(typed: Str) -> Bound fails BadEntry {
  plain = unicode.nfkc(unicode.trim(typed)).replace(",", ".")
  (whole, rest) = plain.cut('.')
  decimals = rest else ""
  digits = (whole.strip_prefix("-") else whole.strip_prefix("+") else whole) + decimals
  if digits.is_empty() or not digits.bytes.all(it => it.is_digit()) {
    fail BadEntry { reason: "{bounds_taken} It may have up to three decimals." }
  }

  if decimals.size > 3 {
    fail BadEntry { reason: "Three decimals is the most that this field takes." }
  }

  if Thousandths.read(plain) is some(number) and Bound.of(number) is some(bound) { return bound }
  fail BadEntry { reason: "That has too many digits. {bounds_taken}" }
}

pub fn with_scale(quantity: Quantity, low: Bound, high: Bound) -> Quantity fails BadEntry {
  scale = built<Quantity>([("format", quantity.format.name), ("low", "{low}"), ("high", "{high}")])
  Quantity { ..scale, unit: quantity.unit }
}

pub fn zone_of(first: Address, last: Address, reason: Str) -> Zone fails BadEntry {
  Zone { ..built<Zone>([("first", "{first}"), ("last", "{last}")]), reason }
}
