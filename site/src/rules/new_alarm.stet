// The word and the bit that a new alarm of the project's own gets.
import ./checked { Checked }
import ./memory { Address, Span }
import ./project { Bit, Project }
import ./tags { spans_of }
import ./vacancy { free_words, is_spare, slots_in, spare_bit }

// Another bit of the newest alarm's word costs nothing to read, so that's tried first.
pub fn free_alarm_bit(checked: Checked) -> (Address, Bit)? {
  claim if result is some((address, bit)) { is_spare(checked, address, bit) }

  word = checked.project.alarms.last()?.address else return (try free_words(checked, 1, 0), 0)
  if not is_in_a_motor_tag(word, checked.project)
      and spare_bit(slots_in(checked, [word])) is some(bit) {
    return (word, bit)
  }

  (try free_words(checked, 1, word), 0)
}

// A motor tag keeps a new alarm out of its words, even where they have bits to spare. A placed
// motor doesn't. Nor does a motor tag keep out a block's new part, which has to go in its words.
fn is_in_a_motor_tag(word: Address, project: Project) -> Bool {
  span = Span { start: word, end: word + 1 }
  project.tags.any(tag => tag.tag_type is :motor(_) and spans_of(tag, project).has(span))
}
