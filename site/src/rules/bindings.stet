// How widgets and alarms follow the tags that they're bound to.
import ./memory { Address }
import ./project { Alarm, Content, Lamp, Meter, Project, Quantity, Screen, TagType, Widget }

// A widget or an alarm, as far as a tag is concerned.
pub data Reader { name: Text, address: Address, tag_type: TagType, tag_id: Int? }

pub fn type_shown_by(content: Content) -> TagType {
  match content {
    :meter(meter) => :number(meter.quantity.format)
    :lamp(lamp) => :bit(lamp.bit)
    :motor(motor) => :motor(motor)
  }
}

pub fn widget_reader(widget: Widget) -> Reader {
  tag_type = type_shown_by(widget.content)
  Reader { name: widget.name, address: widget.address, tag_type, tag_id: widget.tag_id }
}

pub fn alarm_reader(alarm: Alarm) -> Reader {
  tag_type = TagType.bit(alarm.bit)
  Reader { name: alarm.message, address: alarm.address, tag_type, tag_id: alarm.tag_id }
}

pub fn readers_in(project: Project) -> List<Reader> {
  project.screens.flat_map(screen => screen.widgets.map(widget_reader))
    + project.alarms.map(alarm_reader)
}

pub fn Reader.can_show(self, other: TagType) -> Bool {
  (@tag_type, other) is (:number(_), :number(_)) | (:bit(_), :bit(_)) | (:motor(_), :motor(_))
}

spec fn has_followed(before: Reader, after: Reader, project: Project) -> Bool {
  if before.tag_id is some(id) and project.tag(id) is some(tag) and before.can_show(tag.tag_type) {
    after == Reader { ..before, address: tag.address, tag_type: tag.tag_type }
  } else {
    after == before
  }
}

// Only its address, and its format, bit or block, may differ.
spec fn keeps_the_rest(before: Widget, after: Widget) -> Bool {
  after == Widget { ..before, address: after.address, content: after.content }
    and match (before.content, after.content) {
      (:meter(was), :meter(now)) => now.style == was.style
        and (now.quantity.low, now.quantity.high) == (was.quantity.low, was.quantity.high)
        and now.quantity.unit == was.quantity.unit
      (:lamp(was), :lamp(now)) => now.color == was.color
      (:motor(_), :motor(_)) => true
      else => false
    }
}

// Gives everything that's bound its tag's address and type. Anything whose tag is missing, or has a
// type that it can't show, is left for `check` to refuse.
pub fn follow_tags(project: Project) -> Project {
  claim result == Project { ..project, screens: result.screens, alarms: result.alarms }
  claim result.alarms.size == project.alarms.size and every at, alarm in project.alarms {
    result.alarms[at]
        == Alarm { ..alarm, address: result.alarms[at].address, bit: result.alarms[at].bit }
      and has_followed(alarm_reader(alarm), alarm_reader(result.alarms[at]), project)
  }

  claim result.screens.size == project.screens.size and every index, screen in project.screens {
    widgets = result.screens[index].widgets
    result.screens[index] == Screen { ..screen, widgets }
      and widgets.size == screen.widgets.size
      and every at, widget in screen.widgets {
        keeps_the_rest(widget, widgets[at])
          and has_followed(widget_reader(widget), widget_reader(widgets[at]), project)
      }
  }

  with_each(
    project,
    widget => followed_widget(widget, project),
    alarm => followed_alarm(alarm, project),
  )
}

fn followed_widget(widget: Widget, project: Project) -> Widget {
  tag = project.tag(widget.tag_id else return widget) else return widget
  content: Content = match (widget.content, tag.tag_type) {
    (:meter(meter), :number(format)) =>
      :meter(Meter { ..meter, quantity: Quantity { ..meter.quantity, format } })
    (:lamp(lamp), :bit(bit)) => :lamp(Lamp { ..lamp, bit })
    (:motor(_), :motor(motor)) => :motor(motor)
    else => return widget
  }

  Widget { ..widget, address: tag.address, content }
}

fn followed_alarm(alarm: Alarm, project: Project) -> Alarm {
  tag = project.tag(alarm.tag_id else return alarm) else return alarm
  if tag.tag_type is :bit(bit) { Alarm { ..alarm, address: tag.address, bit } } else { alarm }
}

// The user is a widget or an alarm. One that's bound to none keeps the address and type that it
// had.
pub fn bind(project: Project, user_id: Int, tag_id: Int?) -> Project {
  follow_tags(
    with_each(
      project,
      widget => if widget.id == user_id { Widget { ..widget, tag_id } } else { widget },
      alarm => if alarm.id == user_id { Alarm { ..alarm, tag_id } } else { alarm },
    )
  )
}

// Binds everything unbound whose address and type match exactly one tag.
pub fn bind_matching(project: Project) -> Project {
  with_each(
    project,
    widget => Widget { ..widget, tag_id: tag_for(widget_reader(widget), project) },
    alarm => Alarm { ..alarm, tag_id: tag_for(alarm_reader(alarm), project) },
  )
}

fn tag_for(reader: Reader, project: Project) -> Int? {
  if reader.tag_id is some(id) { return id }
  matching =
    project.tags.filter(it => it.address == reader.address and it.tag_type == reader.tag_type)
  if matching.size == 1 { matching[0].id } else { none }
}

fn with_each(
  project: Project,
  widget_for: fn(Widget) -> Widget,
  alarm_for: fn(Alarm) -> Alarm,
) -> Project {
  screens =
    project.screens.map(screen => Screen { ..screen, widgets: screen.widgets.map(widget_for) })
  Project { ..copy project, screens, alarms: project.alarms.map(alarm_for) }
}

// The names of what uses each tag that's in use, by the tag's id.
pub fn users_by_tag(project: Project) -> Map<Int, List<Text>> {
  var users = Map<Int, List<Text>>()
  for screen in project.screens {
    for widget in screen.widgets {
      users.get_or_insert(widget.tag_id else continue, []).push("{widget.name} ({screen.name})")
    }
  }

  for alarm in project.alarms {
    users.get_or_insert(alarm.tag_id else continue, []).push("{alarm.message} (alarm)")
  }

  users
}
