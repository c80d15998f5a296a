// The words that tags name.
import ./memory { Span }
import ./project { Bit, Project, Tag }

spec fn is_at(span: Span, address: Int, words: Int) -> Bool {
  span.start == address and span.end == address + words
}

// A motor tag has a span for each part of its block.
pub fn spans_of(tag: Tag, project: Project) -> List<Span> {
  claim match tag.tag_type {
    :number(format) => result.size == 1 and is_at(result[0], tag.address, format.words)
    :bit(_) => result.size == 1 and is_at(result[0], tag.address, 1)
    :motor(motor) => if project.block(motor.block_id) is some(block) {
      result.size == block.parts.size and every index, part in block.parts {
        is_at(result[index], tag.address + part.offset, part.role.words())
      }
    } else {
      result.is_empty()
    }
  }

  match tag.tag_type {
    :number(format) => [span_at(tag.address, format.words)]
    :bit(_) => [span_at(tag.address, 1)]
    :motor(motor) => {
      block = project.block(motor.block_id) else return []
      block.parts.map(part => span_at(tag.address + part.offset, part.role.words()))
    }
  }
}

// Those of the tag's spans in which it has this bit.
pub fn spans_with_bit(tag: Tag, project: Project, bit: Bit) -> List<Span> {
  match tag.tag_type {
    :bit(own) if own != bit => []
    :bit(_) | :number(_) => spans_of(tag, project)
    :motor(motor) => {
      block = project.block(motor.block_id) else return []
      parts = block.parts.filter(part => part.role.has_bit(bit))
      parts.map(part => span_at(tag.address + part.offset, part.role.words()))
    }
  }
}

fn span_at(start: Size, words: Size) -> Span { Span { start, end: start + words } }

pub fn tag_spans(project: Project) -> List<Span> {
  project.tags.flat_map(tag => spans_of(tag, project))
}
