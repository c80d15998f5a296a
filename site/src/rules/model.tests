// A slow, plain version of what README.md promises, for tests to compare with. It goes word by
// word, and calls nothing of the planner's, not even for what a widget reads.
import ./bundle { Bundle, PlannedRequest }
import ./link { Link }
import ./project { Format, Project, Widget }
import ./verdict { Verdict }

data Words { first: Int, count: Int, every_ms: Int, is_alarm: Bool = false }

table words_in(format: Format) -> Int {
  :int16             => 1
  :int32 or :float32 => 2
  :float64           => 4
}

fn words_of(shown: Widget, layout: Project) -> List<Words> {
  word = Words { first: shown.address, count: 1, every_ms: shown.rate.period_ms }
  match shown.content {
    :lamp(_) => [word]
    :meter(meter) => [Words { ..word, count: words_in(meter.quantity.format) }]
    :motor(motor) => layout.blocks
      .filter(it => it.id == motor.block_id)
      .flat_map(it => it.parts)
      .map(part => {
        own = Words {
          ..word,
          first: shown.address + part.offset,
          every_ms: part.rate?.period_ms else word.every_ms,
        }

        match part.role {
          :state(_) => own
          :alarm(_) => Words { ..own, every_ms: layout.alarm_rate.period_ms, is_alarm: true }
          :number(quantity) => Words { ..own, count: words_in(quantity.format) }
        }
      })
  }
}

fn everything_in(layout: Project) -> List<Words> {
  layout.screens.flat_map(it => it.widgets).flat_map(it => words_of(it, layout))
    + layout.alarms.map(alarm => Words {
      first: alarm.address,
      count: 1,
      every_ms: layout.alarm_rate.period_ms,
      is_alarm: true,
    })
}

// The first word and the size of everything that a tag names.
fn tagged_in(layout: Project) -> List<(Int, Int)> {
  var found = List<(Int, Int)>()
  for tag in layout.tags {
    match tag.tag_type {
      :bit(_) => found.push((tag.address, 1))
      :number(format) => found.push((tag.address, words_in(format)))
      :motor(motor) => for part in layout.blocks
          .filter(it => it.id == motor.block_id)
          .flat_map(it => it.parts) {
        count = if part.role is :number(quantity) { words_in(quantity.format) } else { 1 }
        found.push((tag.address + part.offset, count))
      }
    }
  }

  found
}

fn has_sound_tags(layout: Project) -> Bool {
  for tag in layout.tags {
    if tag.tag_type is :motor(motor) and not layout.blocks.any(it => it.id == motor.block_id) {
      return false
    }
  }

  others = tagged_in(layout) + everything_in(layout).map(it => (it.first, it.count))
  tagged_in(layout).all(
    ((first, count)) => first + count <= 4096
      and others.all(
        other => other == (first, count) or other.0 >= first + count or other.0 + other.1 <= first
      )
  )
}

// Whatever is bound has a tag with its own address and type.
fn has_sound_bindings(layout: Project) -> Bool {
  for shown in layout.screens.flat_map(it => it.widgets) {
    if shown.tag_id is none { continue }
    tag = layout.tags.first_where(it => it.id == shown.tag_id) else return false
    is_same_type = match shown.content {
      :meter(meter) => tag.tag_type == :number(meter.quantity.format)
      :lamp(lamp) => tag.tag_type == :bit(lamp.bit)
      :motor(motor) => tag.tag_type == :motor(motor)
    }

    if not is_same_type or tag.address != shown.address { return false }
  }

  layout.alarms.all(
    alarm => alarm.tag_id is none
      or layout.tags.any(
        it => it.id == alarm.tag_id
          and it.address == alarm.address
          and it.tag_type == :bit(alarm.bit)
      )
  )
}

// It takes for granted that there's a screen, that the ids and the tags' names are good and that
// the panel has room.
pub fn is_sound(layout: Project) -> Bool {
  for shown in layout.screens.flat_map(it => it.widgets) {
    if shown.content is :motor(motor) and not layout.blocks.any(it => it.id == motor.block_id) {
      return false
    }
  }

  // Each word that's in use has the start and the size of the value that it belongs to.
  var owners = Map<Int, (Int, Int)>()
  for value in everything_in(layout) {
    for word in value.first..value.first + value.count {
      if word > 4095 or is_forbidden(word, layout) { return false }
      if owners.get_or_insert(word, (value.first, value.count)) != (value.first, value.count) {
        return false
      }
    }
  }

  has_sound_tags(layout) and has_sound_bindings(layout)
}

fn is_forbidden(word: Int, layout: Project) -> Bool {
  layout.controller.forbidden.any(zone => zone.first <= word <= zone.last)
}

fn holds(request: PlannedRequest, word: Int) -> Bool {
  request.first_word <= word < request.first_word + request.words
}

fn serves(request: PlannedRequest, value: Words) -> Bool {
  holds(request, value.first)
    and holds(request, value.first + value.count - 1)
    and request.every_ms <= value.every_ms
}

fn time_us(request: PlannedRequest, link: Link) -> Int {
  ((13 + 2 * request.words) * 11 * 1_000_000).ceil_div(link.speed.baud) + link.delay_ms * 1000
}

fn busy_us(requests: [PlannedRequest], link: Link) -> Int {
  requests.sum(request => time_us(request, link) * 10_000 / request.every_ms)
}

// Plays out two cycles, where the real one stops after the first. It goes by the deadlines alone,
// since putting overdue alarms first mustn't change a verdict.
fn is_ever_late(requests: [PlannedRequest], link: Link) -> Bool {
  var turns = List<(Int, Int, Int)>()
  for index, request in requests {
    for due_ms in 0..20_000 by request.every_ms {
      turns.push(((due_ms + request.every_ms) * 1000, index, due_ms * 1000))
    }
  }

  turns.sort()
  var now_us = 0
  while not turns.is_empty() {
    next = turns.find_where(((_, _, due_us)) => due_us <= now_us) else {
      now_us = turns.map(((_, _, due_us)) => due_us).min() else now_us
      continue
    }

    (deadline_us, index, _) = turns.remove(next)
    now_us += time_us(requests[index], link)
    if now_us > deadline_us { return true }
  }

  false
}

fn verdict_of(requests: [PlannedRequest], link: Link) -> Verdict {
  if busy_us(requests, link) > 10_000_000 { return :overloaded }
  if is_ever_late(requests, link) { return :late }
  if busy_us(requests, link) > 8_000_000 { :tight } else { :fresh }
}

// Checks the brief's rules, the load and the verdict, on nothing but what an export says.
pub fn expect_a_true_export(bundle: Bundle) {
  layout = bundle.layout
  everything = everything_in(layout)
  expect has_sound_bindings(layout)
  expect bundle.sending_order == "overdue alarms, then nearest deadline"
  expect bundle.alarm_overdue_ms == 2 * layout.alarm_rate.period_ms
  expect bundle.reading_plan.map(it => it.screen_id) == layout.screens.map(it => it.id)
  for index, plan in bundle.reading_plan {
    shown = layout.screens[index].widgets
      .filter(it => not it.is_hidden)
      .flat_map(it => words_of(it, layout))
    wanted = shown.filter(it => not it.is_alarm) + everything.filter(it => it.is_alarm)
    for value in wanted { expect plan.requests.any(it => serves(it, value)) }

    for request in plan.requests {
      expect request.words <= layout.controller.size_limit and not request.serves.is_empty()
      expect request.serves.size == wanted.count(value => serves(request, value))
      expect request.serves_alarm == wanted.any(value => value.is_alarm and serves(request, value))
      for word in request.first_word..request.first_word + request.words {
        expect 0 <= word <= 4095 and not is_forbidden(word, layout)
      }

      for value in everything {
        for word in value.first..value.first + value.count {
          expect holds(request, word) == holds(request, value.first)
        }
      }

      for (first, count) in tagged_in(layout) {
        for word in first..first + count { expect holds(request, word) == holds(request, first) }
      }
    }

    tenths = busy_us(plan.requests, layout.link).ceil_div(10_000)
    expect plan.load == "{tenths / 10}.{tenths % 10}%"
    expect plan.verdict == verdict_of(plan.requests, layout.link)
  }
}
