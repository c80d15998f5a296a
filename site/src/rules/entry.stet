// A number that a person has typed, which may be outside its field's range, or no number at all.
import fields
import unicode
import ./project { Bound, Thousandths }

data Entry<T> { number: T }
Entry<T: fields.Fields> is fields.Fields

pub data BadEntry { reason: Text }

// The reason is the sentence that the type gives with its range, so that's written only once.
pub fn in_range<T: fields.Fields + Owned>(typed: Int) -> T fails BadEntry {
  var texts = Map<Text, Text>()
  texts["number"] = "{typed}"
  if fields.read<Entry<T>>(texts) is some(entry) { return entry.number }
  problems = fields.inspect<Entry<T>>(texts).filter_map(field => field.problem)
  fail BadEntry { reason: "{problems[0]}" }
}

// A thousand may be written as in the person's language, with the mark that isn't its decimal one.
pub fn whole_number(typed: Str, decimal_mark: Str) -> Int? {
  plain = unicode.nfkc(unicode.trim(typed))
  (thousands, rest) = plain.cut_text(if decimal_mark == "," { "." } else { "," })
  if rest is some(units) and units.size == 3 and thousands.to_int() is some(1..=999) {
    return "{thousands}{units}".to_int()
  }

  plain.to_int()
}

const bounds_taken = "This field takes a number from -999999999 to 999999999."

// A point or a comma always begins the decimals, whatever the person's language.
pub fn read_bound(typed: Str) -> Bound fails BadEntry {
  plain = unicode.nfkc(unicode.trim(typed)).replace(",", ".")
  (whole, rest) = plain.cut('.')
  decimals = rest else ""
  digits = (whole.strip_prefix("-") else whole.strip_prefix("+") else whole) + decimals
  if digits.is_empty() or not digits.bytes.all(it => it.is_digit()) {
    fail BadEntry { reason: "{bounds_taken} It may have up to three decimals." }
  }

  if decimals.size > 3 {
    fail BadEntry { reason: "Three decimals is the most that this field takes." }
  }

  if Thousandths.read(plain) is some(number) and Bound.of(number) is some(bound) { return bound }
  fail BadEntry { reason: "That has too many digits. {bounds_taken}" }
}
