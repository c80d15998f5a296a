// The words and bits that tags name.
import ./memory { Span }
import ./project { Project, Quantity, Tag }
import ./slots { Slot, part_slot, words_of }

// A motor tag has a slot for each part of its block.
pub fn slots_of(tag: Tag, project: Project) -> List<Slot> {
  match tag.tag_type {
    :number(format) => [Slot { address: tag.address, kind: :number(Quantity { format }) }]
    :bit(bit) => [Slot { address: tag.address, kind: :bit(bit) }]
    :motor(motor) => {
      block = project.block(motor.block_id) else return []
      block.parts.map(part => part_slot(part, tag.address))
    }
  }
}

spec fn is_at(span: Span, address: Int, words: Int) -> Bool {
  span.start == address and span.end == address + words
}

pub fn spans_of(tag: Tag, project: Project) -> List<Span> {
  claim match tag.tag_type {
    :number(format) => result.size == 1 and is_at(result[0], tag.address, format.words)
    :bit(_) => result.size == 1 and is_at(result[0], tag.address, 1)
    :motor(motor) => if project.block(motor.block_id) is some(block) {
      result.size == block.parts.size and every index, part in block.parts {
        is_at(result[index], tag.address + part.offset, words_of(part.role))
      }
    } else {
      result.is_empty()
    }
  }

  slots_of(tag, project).map(slot => slot.span())
}

pub fn tag_spans(project: Project) -> List<Span> {
  project.tags.flat_map(tag => spans_of(tag, project))
}
