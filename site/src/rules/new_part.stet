// The offset and the bit that a block's new part gets.
import ./checked { Checked }
import ./memory { Address, Span }
import ./naming { unused_name }
import ./project { Bit, Block, Motor, Offset, Part, Project, Role }
import ./slots { part_slot, words_of }
import ./vacancy { is_free, is_spare, is_spare_in, slots_in, spare_bit, taken_words }

// The addresses from which a block's offsets are counted.
data Bases { motors: List<Address>, tags: List<Address> }

fn bases_of(block: Block, project: Project) -> Bases {
  Bases {
    motors: project.motors_of(block.id).map(motor => motor.address),
    tags: project.tags_of(block.id).map(tag => tag.address),
  }
}

// A lamp or an alarm joins the block's first word of bits if one is spare,
// and anything else gets the first offset that's free in the block and in its motors and tags.
pub fn new_part(checked: Checked, block: Block, role: Role) -> Part? {
  // Its bit means nothing else, in the block or in any of the block's motors and motor tags.
  claim if result is some(part) and part.role is :state(bit) | :alarm(bit) {
    drive = Motor { block_id: block.id }
    is_spare_in(block, part.offset, bit)
      and (every widget in checked.project.widgets() {
        if widget.content == :motor(drive) { is_spare(checked, widget.address + part.offset, bit) }
      })
      and every tag in checked.project.tags {
        if tag.tag_type == :motor(drive) { is_spare(checked, tag.address + part.offset, bit) }
      }
  }

  bases = bases_of(block, checked.project)
  name = unused_name(role.label(), block.parts.map(it => it.name))
  part = Part { id: checked.project.unused_id(), name, offset: 0, role }
  if role is not :number(_) and bit_in_first_word(checked, block, bases) is some((offset, bit)) {
    return Part { ..part, offset, role: role.with_bit(bit) }
  }

  Part { ..part, offset: try free_offset(checked, block, bases, part_slot(part, 0).kind.words()) }
}

spec fn is_spare_at(checked: Checked, block: Block, bases: Bases, offset: Int, bit: Bit) -> Bool {
  is_spare_in(block, offset, bit)
    and (every base in bases.motors { is_spare(checked, base + offset, bit) })
    and every base in bases.tags { is_spare(checked, base + offset, bit) }
}

fn bit_in_first_word(checked: Checked, block: Block, bases: Bases) -> (Offset, Bit)? {
  claim if result is some((offset, bit)) { is_spare_at(checked, block, bases, offset, bit) }

  offset = (try block.parts.first_where(part => part.role is not :number(_))).offset

  // A block that nothing uses has only its own parts to keep clear of.
  word = Span { start: offset, end: offset + 1 }
  own = block.parts.map(part => part_slot(part, 0)).filter(slot => slot.span().overlaps(word))
  prove every part in block.parts {
    if part.offset <= offset < part.offset + words_of(part.role) { own.has(part_slot(part, 0)) }
  }

  others = slots_in(checked, (bases.motors + bases.tags).map(base => base + offset))
  (offset, try spare_bit(own + others))
}

fn free_offset(checked: Checked, block: Block, bases: Bases, words: Size) -> Offset? {
  require words > 0
  claim if result is some(offset) {
    every bit: Bit { is_spare_at(checked, block, bases, offset, bit) }
  }

  own = block.parts.map(part => part_slot(part, 0).span())
  for_motors = taken_words(checked, checked.project.controller.forbidden)

  // A tag that no motor uses may lie in a forbidden range.
  for_tags = taken_words(checked, [])
  for offset in 0..=255 {
    span = Span { start: offset, end: offset + words }
    if not own.any(it => it.overlaps(span))
        and bases.motors.all(base => is_free(for_motors, span, base))
        and bases.tags.all(base => is_free(for_tags, span, base)) {
      return offset
    }
  }

  none
}
