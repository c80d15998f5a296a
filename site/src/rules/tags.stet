// The words that tags name.
import ./memory { Span }
import ./project { Project, Tag }

spec fn is_at(span: Span, address: Int, words: Int) -> Bool {
  span.start == address and span.end == address + words
}

// A motor tag has a span for each part of its block.
pub fn spans_of(tag: Tag, project: Project) -> List<Span> {
  claim match tag.tag_type {
    :number(format) => result.size == 1 and is_at(result[0], tag.address, format.words)
    :bit(_) => result.size == 1 and is_at(result[0], tag.address, 1)
    :motor(motor) => if project.block(motor.block_id) is some(block) {
      result.size == block.parts.size and every index, part in block.parts {
        is_at(result[index], tag.address + part.offset, part.role.words())
      }
    } else {
      result.is_empty()
    }
  }

  match tag.tag_type {
    :number(format) => [span_at(tag.address, format.words)]
    :bit(_) => [span_at(tag.address, 1)]
    :motor(motor) => {
      block = project.block(motor.block_id) else return []
      block.parts.map(part => span_at(tag.address + part.offset, part.role.words()))
    }
  }
}

fn span_at(start: Size, words: Size) -> Span { Span { start, end: start + words } }

pub fn tag_spans(project: Project) -> List<Span> {
  project.tags.flat_map(tag => spans_of(tag, project))
}
