// A project that can be planned. The page only ever holds one of these, so an edit that would leave
// a value unreadable is refused, and the rules hold at every moment and not only at export.
import unicode
import ./bindings { readers_in }
import ./memory { Span, Zone, first_clash, word_count }
import ./project { Project, Tag, Widget }
import ./promises { reads_its_tags, reads_just }
import ./tags { spans_of, tag_spans }
import ./values { Value, all_values, is_complete }

// The most values that the invented panel has room for.
pub const max_values = 1000
pub const max_tags = 2000

// Only a file's ids can come near this, since the page takes the lowest that's free.
const max_id = 999_999_999

pub type Problem =
  | past_the_end(Value)
  | forbidden(Value, Zone)
  | overlap(Value, Value)
  | too_many_values
  | no_screens
  | unknown_block(motor_name: Text)
  | bad_id
  | too_many_tags
  | bad_tag_name
  | repeated_tag_name(Text)
  | tag_without_block(tag_name: Text)
  | tag_past_the_end(tag_name: Text, span: Span)
  | tag_overlap(place: Text, other_place: Text)
  | missing_tag(user_name: Text)
  | wrong_type(user_name: Text, tag_name: Text, type_label: Text)
  | differs_from_tag(user_name: Text, tag_name: Text)

pub type Checked { pub readonly project: Project, pub readonly values: List<Value> }
  claim @project.screens.size > 0
  claim has_its_blocks(@project)
  claim @values == all_values(@project) and is_complete(@values, @project)
  claim every value in @values { @project.controller.allows(value.span) }
  claim every value in @values {
    every other in @values { not value.span.splits(other.span) }
  }
  claim reads_its_tags(@project)
  claim has_room_for_tags(@project, @values)

// The reasons to refuse a project are spelled out again here, with their numbers.
pub spec fn is_sound(project: Project) -> Bool {
  values = all_values(project)
  project.screens.size > 0
    and has_good_ids(project)
    and has_its_blocks(project)
    and values.size <= 1000
    and every value in values { is_readable(value, values, project) }
    and has_its_bindings(project)
    and has_good_names(project.tags)
    and has_room_for_tags(project, values)
}

spec fn has_good_ids(project: Project) -> Bool {
  project.ids().all_distinct(id => id) and every id in project.ids() { 1 <= id <= 999_999_999 }
}

spec fn has_its_blocks(project: Project) -> Bool {
  every screen in project.screens {
    every widget in screen.widgets {
      if widget.content is :motor(motor) {
        any block in project.blocks { block.id == motor.block_id }
      }
    }
  }
}

// It's in the memory and clear of every forbidden range, and shares all of another's words or none.
spec fn is_readable(value: Value, values: [Value], project: Project) -> Bool {
  (first, last) = (value.span.start, value.span.end - 1)
  last <= 4095
    and (every zone in project.controller.forbidden { last < zone.first or zone.last < first })
    and every other in values {
      other.span == value.span or last < other.span.start or other.span.end <= first
    }
}

// Whatever is bound has a tag, with the same address and type.
spec fn has_its_bindings(project: Project) -> Bool {
  alarms_agree = every alarm in project.alarms {
    if alarm.tag_id is some(id) {
      project.tag(id) is some(tag)
        and tag.address == alarm.address
        and tag.tag_type == :bit(alarm.bit)
    }
  }

  alarms_agree and every screen in project.screens {
    every widget in screen.widgets {
      if widget.tag_id is some(id) { project.tag(id) is some(tag) and agrees_with(widget, tag) }
    }
  }
}

spec fn agrees_with(widget: Widget, tag: Tag) -> Bool {
  tag.address == widget.address and match widget.content {
    :meter(meter) => tag.tag_type == :number(meter.quantity.format)
    :lamp(lamp) => tag.tag_type == :bit(lamp.bit)
    :motor(motor) => tag.tag_type == :motor(motor)
  }
}

proof fn agreeing_reads_the_tag(widget: Widget, tag: Tag, project: Project) {
  claim if agrees_with(widget, tag) { reads_just(tag, widget, project) }
}

spec fn has_good_names(tags: [Tag]) -> Bool {
  tags.size <= 2000
    and tags.all_distinct(tag => unicode.name_key(tag.name))
    and every tag in tags { tag.name != "" and unicode.trim(tag.name) == tag.name }
}

// Each tag is in the memory, and shares all of a value's or another tag's words or none. It may be
// forbidden.
spec fn has_room_for_tags(project: Project, values: [Value]) -> Bool {
  every tag in project.tags {
    (if tag.tag_type is :motor(motor) { project.block(motor.block_id) is not none })
      and every span in spans_of(tag, project) {
        span.end <= 4096
          and (every value in values { is_same_or_apart(span, value.span) })
          and every other in project.tags {
            every other_span in spans_of(other, project) { is_same_or_apart(span, other_span) }
          }
      }
  }
}

spec fn is_same_or_apart(one: Span, other: Span) -> Bool {
  one == other or one.end <= other.start or other.end <= one.start
}

pub fn check(take project: Project) -> Checked fails Problem {
  claim succeeds == is_sound(project)
  claim if succeeds { result.project == project }

  if project.screens.is_empty() { fail Problem.no_screens }
  check_references(project)
  check_bindings(project)
  values = all_values(project)
  if values.size > max_values { fail Problem.too_many_values }
  for value in values {
    if value.span.end > word_count { fail Problem.past_the_end(value) }
    if project.controller.zone_in(value.span) is some(zone) { fail Problem.forbidden(value, zone) }
    if values.first_where(other => value.span.splits(other.span)) is some(other) {
      fail Problem.overlap(value, other)
    }
  }

  check_tag_names(project.tags)
  check_tag_words(project, values)
  Checked { project, values }
}

fn check_references(project: Project) {
  claim succeeds == (has_good_ids(project) and has_its_blocks(project))

  ids = project.ids()
  if Set.of(ids).size < ids.size or not ids.all(id => 1 <= id <= max_id) { fail Problem.bad_id }
  for widget in project.widgets() {
    if widget.content is :motor(motor) and project.block(motor.block_id) is none {
      fail Problem.unknown_block(widget.name)
    }
  }
}

fn check_bindings(project: Project) {
  claim succeeds == has_its_bindings(project)
  claim if succeeds { reads_its_tags(project) }

  prove every widget in project.widgets() {
    every tag in project.tags {
      if agrees_with(widget, tag) { reads_just(tag, widget, project) }
    }
  } by {
    agreeing_reads_the_tag(widget, tag, project)
  }

  for reader in readers_in(project) {
    tag = project.tag(reader.tag_id else continue) else fail Problem.missing_tag(reader.name)
    if not reader.can_show(tag.tag_type) {
      fail Problem.wrong_type(reader.name, tag.name, project.type_label(tag.tag_type))
    }

    if reader.address != tag.address or reader.tag_type != tag.tag_type {
      fail Problem.differs_from_tag(reader.name, tag.name)
    }
  }
}

fn check_tag_names(tags: [Tag]) {
  claim succeeds == has_good_names(tags)

  if tags.size > max_tags { fail Problem.too_many_tags }
  var taken = Set<Text>()
  for index, tag in tags {
    invariant has_good_names(tags[..index])
    invariant every key: Text {
      taken.has(key) == any at in 0..index { unicode.name_key(tags[at].name) == key }
    }

    if tag.name.is_empty() or unicode.trim(tag.name) != tag.name { fail Problem.bad_tag_name }
    if not taken.add(unicode.name_key(tag.name)) { fail Problem.repeated_tag_name(tag.name) }
  }
}

fn check_tag_words(project: Project, values: [Value]) {
  proved require every value in values {
    every other in values { is_same_or_apart(value.span, other.span) }
  }

  claim succeeds == has_room_for_tags(project, values)

  for tag in project.tags {
    if tag.tag_type is :motor(motor) and project.block(motor.block_id) is none {
      fail Problem.tag_without_block(tag.name)
    }

    if spans_of(tag, project).first_where(it => it.end > word_count) is some(span) {
      fail Problem.tag_past_the_end(tag.name, span)
    }
  }

  if first_clash(values.map(it => it.span) + tag_spans(project)) is some((one, other)) {
    fail Problem.tag_overlap(holder_of(one, project, values), holder_of(other, project, values))
  }
}

// These are worded for a change that was refused.
pub fn Problem.explain(self) -> Text {
  match self {
    :past_the_end(value) => "{place_of(value)} would run past the last word, {word_count - 1}."
    :forbidden(value, zone) =>
      "{place_of(value)} would be in the forbidden range {zone.span().text()}."
    :overlap(value, other) => "{place_of(value)} would split {place_of(other)}."
    :too_many_values => "The panel has room for {max_values.with_commas()} values."
    :no_screens => "A project needs at least one screen."
    :unknown_block(motor_name) => "“{motor_name}” would be left without its motor block."
    :bad_id => "Everything needs an id of its own, from 1 to {max_id.with_commas()}."
    :too_many_tags => "A project holds {max_tags.with_commas()} tags at most."
    :bad_tag_name => "A tag's name can't be blank, or begin or end with a space."
    :repeated_tag_name(name) => "Two tags would be named “{name}”, ignoring case."
    :tag_without_block(name) => "The tag “{name}” would be left without its motor block."
    :tag_past_the_end(name, span) =>
      "The tag “{name}” at {span.text()} would run past the last word, {word_count - 1}."
    :tag_overlap(place, other_place) => "{place} would lie partly on {other_place}."
    :missing_tag(user_name) => "“{user_name}” would be left without the tag that it's bound to."
    :wrong_type(user_name, tag_name, type_label) =>
      "“{user_name}” is bound to “{tag_name}”, and can't show the type “{type_label}”."
    :differs_from_tag(user_name, tag_name) =>
      "“{user_name}” would have another address or type than its tag, “{tag_name}”."
  }
}

fn place_of(value: Value) -> Text { "“{value.name()}” at {value.span.text()}" }

// Names a value or a tag that has just these words.
fn holder_of(span: Span, project: Project, values: [Value]) -> Text {
  if values.first_where(it => it.span == span) is some(value) { return place_of(value) }
  tag = project.tags.first_where(it => spans_of(it, project).has(span))
    else panic("the span is a value's or a tag's")
  "“{tag.name}” (a tag) at {span.text()}"
}
