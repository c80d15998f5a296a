// The Hidden switch, and what it does and doesn't change.
import ./checked { Checked, is_sound }
import ./plan { all_demands, demand_of, wanted_values }
import ./project { Project, Screen, Widget }
import ./values { all_values, values_of }

pub fn set_hidden(project: Project, widget_id: Int, is_hidden: Bool) -> Project {
  claim differs_only_in_switches(project, result)
  claim every index, screen in project.screens {
    every at, widget in screen.widgets {
      result.screens[index].widgets[at].is_hidden
        == if widget.id == widget_id { is_hidden } else { widget.is_hidden }
    }
  }

  screens = project.screens.map(screen => Screen {
    ..screen,
    widgets: screen.widgets.map(it => if it.id == widget_id {
      Widget { ..it, is_hidden }
    } else {
      it
    }),
  })

  Project { ..copy project, screens }
}

spec fn differs_only_in_switches(one: Project, other: Project) -> Bool {
  other == Project { ..one, screens: other.screens }
    and other.screens.size == one.screens.size
    and every index, screen in one.screens {
      widgets = other.screens[index].widgets
      other.screens[index] == Screen { ..screen, widgets }
        and widgets.size == screen.widgets.size
        and every at, widget in screen.widgets {
          widgets[at] == Widget { ..widget, is_hidden: widgets[at].is_hidden }
        }
    }
}

// `check` accepts just the sound projects. So showing a widget is never refused, and hiding one
// lets no other edit through.
pub proof fn switches_change_no_refusal(one: Project, other: Project) {
  require differs_only_in_switches(one, other)
  claim is_sound(one) == is_sound(other)

  proof switches_change_no_id(one, other)
  proof switches_change_no_value(one, other)
}

proof fn switches_change_no_id(one: Project, other: Project) {
  require differs_only_in_switches(one, other)
  claim one.ids() == other.ids()

  prove one.screens.map(it => it.id) == other.screens.map(it => it.id)
  proof same_widget_ids(one.screens, other.screens)
}

proof fn same_widget_ids(one: [Screen], other: [Screen]) {
  require one.size == other.size
  require every index in 0..one.size {
    one[index].widgets.map(it => it.id) == other[index].widgets.map(it => it.id)
  }

  claim one.flat_map(screen => screen.widgets).map(it => it.id)
    == other.flat_map(screen => screen.widgets).map(it => it.id)

  if one.size > 0 { same_widget_ids(one[..one.size - 1], other[..one.size - 1]) }
}

// The alarms are among these.
proof fn switches_change_no_value(one: Project, other: Project) {
  require differs_only_in_switches(one, other)
  claim all_values(one) == all_values(other)

  prove every index, screen in one.screens {
    screen.widgets.flat_map(it => values_of(it, one))
      == other.screens[index].widgets.flat_map(it => values_of(it, other))
  } by {
    flat_map_same(
      screen.widgets,
      it => values_of(it, one),
      other.screens[index].widgets,
      it => values_of(it, other),
    )
  }

  proof flat_map_same(
    one.screens,
    screen => screen.widgets.flat_map(it => values_of(it, one)),
    other.screens,
    screen => screen.widgets.flat_map(it => values_of(it, other)),
  )
}

// A plan follows from its project, so the plans come back too.
pub proof fn showing_undoes_hiding(project: Project, widget_id: Int) {
  require every widget in project.widgets() {
    if widget.id == widget_id { not widget.is_hidden }
  }

  claim set_hidden(set_hidden(project, widget_id, true), widget_id, false) == project
}

// A screen asks the planner for the same as if its hidden widgets weren't on it. The alarms come
// from the whole project either way.
pub proof fn hidden_widgets_cost_nothing(checked: Checked, screen: Screen) {
  spec rest = Screen { ..screen, widgets: screen.widgets.filter(it => not it.is_hidden) }
  claim if demand_of(checked, screen) returns one and demand_of(checked, rest) returns other {
    one == other
  }
}
