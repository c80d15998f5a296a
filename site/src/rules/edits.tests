// Generated edits, and whole plants, are compared with the plain model.
import json
import ./bindings { bind_matching, follow_tags, type_shown_by }
import ./bundle { Bundle, read_bundle, write_bundle }
import ./checked { Checked, check }
import ./estimate { estimate }
import ./fixtures { accepted, gauge, one_of_each_verdict, plant_of, small_project, tag, widget }
import ./link { Link }
import ./memory { Address, Zone }
import ./model { expect_a_true_export, is_sound }
import ./project { Alarm, Block, Format, Lamp, Motor, Part, Project, Quantity, Role, TagType }
import ./rate { Rate }
import ./replanning { replan }
import ./sample { sample }
import ./shares { shares_of }

fn expect_true_answers(checked: Checked) {
  text = write_bundle(checked)
  expect_a_true_export(json.decode<Bundle>(text) catch error { panic("{error}") })
  expect read_bundle(text).project == checked.project
  for index in 0..checked.project.screens.size {
    planned = estimate(checked, index)
    shares = shares_of(planned, checked.project.link).map(share => share.busy_us)
    expect shares.sum() == planned.plan.busy_us and shares == shares.sorted().reversed()
  }
}

test "the exports of the sample, of every kind of verdict and of a large plant are true" {
  for checked in [sample(), accepted(one_of_each_verdict()), accepted(plant_of(24))] {
    expect_true_answers(checked)
  }
}

// The addresses are few, so that edits often collide with each other and with the memory's ends.
type Near = Int where 90 <= it <= 140
type Few = Int where 0 <= it <= 12
type Place = middle(Near) | from_the_start(Few) | from_the_end(Few)

fn address_of(place: Place) -> Address {
  match place {
    :middle(address) => address
    :from_the_start(words) => words
    :from_the_end(words) => 4095 - words
  }
}

table Model | block_id: Int {
  drive     | 30
  starter   | 50
  spare     | 60
}

fn with_three_blocks() -> Project {
  var project = small_project()
  parts: List<Part> = [
    Part { id: 51, name: "Energy", offset: 0, role: :number(Quantity { format: :float64 }) },
    Part { id: 52, name: "Tripped", offset: 6, role: :alarm(0), rate: :s10 },
  ]

  project.blocks.push(Block { id: 50, name: "Starter", parts })
  project.blocks.push(Block { id: 60, name: "Spare" })
  project
}

type Named = number(Format) | bit | motor(Model)

fn type_of(named: Named) -> TagType {
  match named {
    :number(format) => :number(format)
    :bit => :bit(0)
    :motor(kind) => :motor(Motor { block_id: kind.block_id })
  }
}

type Edit =
  | add_gauge(Format)
  | add_lamp
  | add_motor(Model)
  | add_alarm
  | forbid
  | add_part(Model, Few, Format?)
  | move_newest
  | hide_or_show(Few)
  | delete_oldest
  | delete_block(Model)
  | add_tag(Named)
  | tag_newest
  | bind_newest(Few)
  | change_tag(Few, Named?)
  | delete_tag(Few)

data Step { change: Edit, place: Place, rate: Rate, is_on_second_screen: Bool }

fn apply(edit project: Project, step: Step) {
  (id, address) = (project.unused_id(), address_of(step.place))
  edit widgets = project.screens[if step.is_on_second_screen { 1 } else { 0 }].widgets
  match step.change {
    :add_gauge(format) => widgets.push(widget(id, "G", address, step.rate, gauge(format)))
    :add_lamp => widgets.push(widget(id, "L", address, step.rate, :lamp(Lamp { bit: 0 })))
    :add_motor(kind) =>
      widgets.push(widget(id, "M", address, step.rate, :motor(Motor { block_id: kind.block_id })))
    :add_alarm => project.alarms.push(Alarm { id, message: "A", address, bit: 0 })
    :forbid => project.controller.forbidden.push(Zone {
      first: address,
      last: min(address + 1, 4095),
      reason: "",
    })
    :add_part(kind, offset, format) => for edit block in project.blocks {
      if block.id != kind.block_id { continue }
      role: Role = if format is some(chosen) {
        :number(Quantity { format: chosen })
      } else {
        :alarm(2)
      }

      block.parts.push(Part { id, name: "P", offset, role, rate: step.rate })
    }
    :move_newest => if edit widgets.last() is some(newest) { newest.address = address }
    :hide_or_show(which) => if not widgets.is_empty() {
      edit switched = widgets[which % widgets.size]
      switched.is_hidden = not switched.is_hidden
    }
    :delete_oldest => if not widgets.is_empty() { _ = widgets.remove(0) }
    :delete_block(kind) => project.blocks.retain(block => block.id != kind.block_id)
    :add_tag(named) => project.tags.push(tag(id, "T{id}", address, type_of(named)))
    :tag_newest => if widgets.last() is some(newest) {
      project.tags.push(tag(id, "T{id}", newest.address, type_shown_by(newest.content)))
    }
    :bind_newest(which) => if edit widgets.last() is some(newest) {
      newest.tag_id = project.tags.get(which % 3)?.id
    }
    :change_tag(which, named) => if edit project.tags.get(which % 3) is some(changed) {
      changed.address = address
      if named is some(chosen) { changed.tag_type = type_of(chosen) }
    }
    :delete_tag(which) => if which % 3 < project.tags.size { _ = project.tags.remove(which % 3) }
  }

  if step.change is :tag_newest { project = bind_matching(project) }
  if step.change is :bind_newest(_) | :change_tag(_, _) { project = follow_tags(project) }
}

type Limit = Int where 4 <= it <= 30

test "just the sound edits are accepted, and the export is true after them" (
  steps: [Step; 32],
  size_limit: Limit,
  link: Link,
  alarm_rate: Rate,
) {
  set_time_limit(120s)
  var start = Project { ..with_three_blocks(), link, alarm_rate }
  start.controller.size_limit = size_limit
  var checked = accepted(start)
  for step in steps {
    var edited = copy checked.project
    apply(edit edited, step)
    checked = check(edited) catch _ {
      expect not is_sound(edited)
      continue
    }

    expect is_sound(edited) and checked.project == edited
  }

  expect_true_answers(checked)
}

type Change = step(Step) | link(Link) | size_limit(Limit) | alarm_rate(Rate) | reorder | undo

test "plans that are carried from edit to edit are those of a project that's opened afresh" (
  changes: [Change; 14],
) {
  set_time_limit(120s)
  var checked = accepted(with_three_blocks())
  var before = copy checked.project, plans = replan(checked, [])
  for change in changes {
    var edited = copy checked.project
    match change {
      :step(step) => apply(edit edited, step)
      :link(link) => edited.link = link
      :size_limit(limit) => edited.controller.size_limit = limit
      :alarm_rate(rate) => edited.alarm_rate = rate
      :reorder => edited.screens.reverse()
      :undo => edited = before
    }

    before = checked.project
    checked = check(edited) catch _ { continue }
    plans = replan(checked, plans)
    for index in 0..2 { expect plans[index].plan == estimate(checked, index).plan }
  }
}

test "each kind of value can end at the last word, and no later" {
  var project = with_three_blocks()
  (change, words) = each(
    (Edit.add_lamp, 1),
    (Edit.add_alarm, 1),
    (Edit.add_gauge(:int32), 2),
    (Edit.add_gauge(:float64), 4),
    (Edit.add_motor(:drive), 5),
    (Edit.add_motor(:starter), 7),
  )
  room = each(1..=8)
  apply(edit project, Step {
    change,
    place: :from_the_end(room - 1),
    rate: :s1,
    is_on_second_screen: false,
  })

  if room < words {
    expect check(project) fails :past_the_end(_)
  } else {
    expect_true_answers(check(project))
  }
}
