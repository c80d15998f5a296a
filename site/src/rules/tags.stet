// The words that tags name.
import ./memory { Span }
import ./project { Project, Tag }

// A motor tag has a span for each part of its block.
pub fn spans_of(tag: Tag, project: Project) -> List<Span> {
  match tag.tag_type {
    :number(format) => [span_at(tag.address, format.words)]
    :bit(_) => [span_at(tag.address, 1)]
    :motor(motor) => {
      block = project.block(motor.block_id) else return []
      block.parts.map(part => span_at(tag.address + part.offset, part.role.words()))
    }
  }
}

fn span_at(start: Size, words: Size) -> Span { Span { start, end: start + words } }

pub fn tag_spans(project: Project) -> List<Span> {
  project.tags.flat_map(tag => spans_of(tag, project))
}
