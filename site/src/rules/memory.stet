// The memory of the KX-40, an invented controller, and what one request may read from it.
import fields
import json { Json }

pub const word_count = 4096

pub type Address = Int where 0 <= it < word_count, "The controller has words 0 to 4095."

// The least limit is the size of the widest value, so every value fits in a request.
pub type SizeLimit = Int where 4 <= it <= 125, "The limit is 4 to 125 words."

// The words from `start` up to, but not including, `end`.
pub data Span { start: Size, end: Size } where start < end

pub fn Span.size(self) -> Int { @end - @start }

pub fn Span.contains(self, other: Span) -> Bool { @start <= other.start and other.end <= @end }

pub fn Span.overlaps(self, other: Span) -> Bool { @start < other.end and other.start < @end }

// A request that reads only some of a value's words could pair a new half with an old one.
pub fn Span.splits(self, value: Span) -> Bool { @overlaps(value) and not @contains(value) }

pub fn Span.text(self) -> Text {
  if @size() == 1 { "{@start}" } else { "{@start}–{@end - 1}" }
}

// Two spans that share some of their words but not all, if there are any. It goes word by word,
// since there can be too many spans to compare in pairs at each edit.
pub fn first_clash(spans: [Span]) -> (Span, Span)? {
  claim (result is none) == every one in spans {
    every other in spans { one == other or not one.overlaps(other) }
  }

  var holders = Map<Int, Span>()
  for index, span in spans {
    invariant every word, holder in holders {
      spans.has(holder) and holder.start <= word < holder.end
    }

    // Each span so far holds all of its own words.
    invariant every done in spans[..index] { is_held(done, done.end, holders) }

    for word in span.start..span.end {
      invariant every done in spans[..index] { is_held(done, done.end, holders) }
      invariant is_held(span, word, holders)

      if holders.get(word) is some(holder) {
        if holder != span { return (holder, span) }
      } else {
        holders[word] = span
      }
    }
  }

  // Two that overlap both hold the word at which the later one starts.
  prove every one in spans {
    every other in spans {
      if one.overlaps(other) {
        holders.get(max(one.start, other.start)) == one and one == other
      }
    }
  }

  none
}

spec fn is_held(span: Span, until: Int, holders: Map<Int, Span>) -> Bool {
  every word in span.start..until { holders.get(word) == span }
}

// Words that the controller won't let anyone read. Both ends are included.
pub data Zone { first: Address, last: Address, reason: Text }
  where first <= last, "The last word can't come before the first."

pub Zone is fields.Fields

pub fn Zone.span(self) -> Span { Span { start: @first, end: @last + 1 } }

pub data Controller { size_limit: SizeLimit, forbidden: List<Zone> = [] }
pub Controller is Json

pub fn Controller.zone_in(self, span: Span) -> Zone? {
  @forbidden.first_where(zone => zone.span().overlaps(span))
}

pub fn Controller.allows(self, span: Span) -> Bool {
  span.size() <= @size_limit and span.end <= word_count and @zone_in(span) is none
}

test "a request may end just before a forbidden zone, or start just after it" {
  controller = Controller { size_limit: 8, forbidden: [Zone { first: 10, last: 12, reason: "" }] }
  expect controller.allows(Span { start: 2, end: 10 })
  expect controller.allows(Span { start: 13, end: 14 })
  expect not controller.allows(Span { start: 1, end: 10 })
  expect not controller.allows(Span { start: 9, end: 11 })
  expect not controller.allows(Span { start: 12, end: 14 })
  expect not controller.allows(Span { start: 9, end: 14 })
  expect not controller.allows(Span { start: 4095, end: 4097 })
}
