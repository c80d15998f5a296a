// Which of the controller's words and bits nothing has yet.
import ./checked { Checked }
import ./memory { Address, Span, Zone, word_count }
import ./project { Bit, Block }
import ./slots { Slot, words_of }
import ./tags { slots_of, tag_spans }

// No alarm, widget or tag has this bit, hidden or not. A number has all the bits of its words.
pub spec fn is_spare(checked: Checked, word: Int, bit: Bit) -> Bool {
  no_value_has_it = every value in checked.values {
    if value.span.start <= word < value.span.end { value.kind is :bit(taken) and taken != bit }
  }

  no_value_has_it and every tag in checked.project.tags {
    match tag.tag_type {
      :number(format) => not (tag.address <= word < tag.address + format.words)
      :bit(taken) => tag.address != word or taken != bit
      :motor(motor) => if checked.project.block(motor.block_id) is some(block) {
        is_spare_in(block, word - tag.address, bit)
      }
    }
  }
}

pub spec fn is_spare_in(block: Block, offset: Int, bit: Bit) -> Bool {
  every part in block.parts {
    if part.offset <= offset < part.offset + words_of(part.role) {
      part.role is :state(taken) | :alarm(taken) and taken != bit
    }
  }
}

pub fn free_words(checked: Checked, words: Size, from: Address) -> Address? {
  free_base(checked, [Span { start: 0, end: words }], from)
}

// The spans are counted from the base.
pub fn free_base(checked: Checked, spans: [Span], from: Address) -> Address? {
  taken = taken_words(checked, checked.project.controller.forbidden)
  for step in 0..word_count {
    base = (from + step) % word_count
    if spans.all(it => is_free(taken, it, base)) { return base }
  }

  none
}

// Whether each word is in one of the zones, or is a value's or a tag's.
pub fn taken_words(checked: Checked, zones: [Zone]) -> List<Bool> {
  claim every word, is_taken in result {
    is_taken or every bit: Bit { is_spare(checked, word, bit) }
  }

  words_in(
    zones.map(it => it.span()) + checked.values.map(it => it.span) + tag_spans(checked.project)
  )
}

pub fn is_free(taken: [Bool], span: Span, base: Address) -> Bool {
  claim if result {
    every word in base + span.start..base + span.end { not taken[word] }
  }

  base + span.end <= word_count and not taken[base + span.start..base + span.end].has(true)
}

fn words_in(spans: [Span]) -> List<Bool> {
  claim result.size == word_count
  claim every span in spans {
    every word in span.start..span.end { result[word] }
  }

  var taken = List.filled(word_count, false)
  for span in spans { taken[span.start..span.end].fill(true) }
  taken
}

// Those of the values' and tags' slots that have any of these words.
pub fn slots_in(checked: Checked, words: [Size]) -> List<Slot> {
  claim every word in words {
    every bit: Bit {
      is_spare(checked, word, bit) or any slot in result { holds(slot, word, bit) }
    }
  }

  is_wanted = words_in(words.map(word => Span { start: word, end: word + 1 }))
  prove every word in words { is_wanted[word] }
  slots = all_slots(checked)
  var found = List<Slot>()
  for index, slot in slots {
    invariant every earlier in slots[..index] {
      found.has(earlier)
        or every word in earlier.span().start..earlier.span().end { not is_wanted[word] }
    }

    if not is_free(is_wanted, slot.span(), 0) { found.push(slot) }
  }

  found
}

fn all_slots(checked: Checked) -> List<Slot> {
  claim every word: Int {
    every bit: Bit {
      is_spare(checked, word, bit) or any slot in result { holds(slot, word, bit) }
    }
  }

  of_values = checked.values.map(value => value.slot())
  of_tags = checked.project.tags.flat_map(tag => slots_of(tag, checked.project))
  of_values + of_tags
}

spec fn holds(slot: Slot, word: Int, bit: Bit) -> Bool {
  slot.span().start <= word < slot.span().end and slot.has_bit(bit)
}

// The lowest bit that none of the slots has.
pub fn spare_bit(slots: [Slot]) -> Bit? {
  claim if result is some(bit) {
    every slot in slots { not slot.has_bit(bit) }
  }

  for bit in 0..=15 {
    if not slots.any(slot => slot.has_bit(bit)) { return bit }
  }

  none
}
