// Projects that are small enough to work out by hand, and the helpers that tests of the rules
// share.
import ./bindings { follow_tags }
import ./checked { Checked, check }
import ./frame { Frame }
import ./link { Delay, Link }
import ./memory { Address, Controller, Span, Zone }
import ./merging { Search }
import ./project {
  Alarm, Block, Content, Format, Lamp, Meter, Motor, Part, Project, Quantity, Screen, Tag, TagType,
  Widget,
}
import ./rate { Rate }
import ./requests { Need, Request }

pub fn widget(id: Int, name: Str, address: Address, rate: Rate, take content: Content) -> Widget {
  Widget {
    id,
    name,
    frame: Frame { x: 0, y: 0, width: 10, height: 10 }.moved(id % 10 * 10, 0),
    address,
    rate,
    content,
  }
}

pub fn gauge(format: Format) -> Content {
  :meter(Meter { style: :gauge, quantity: Quantity { format, unit: "bar" } })
}

pub fn tag(id: Int, name: Str, address: Address, tag_type: TagType) -> Tag {
  Tag { id, name, address, tag_type }
}

// As in a Span, `end` is the word after the last.
pub fn need(start: Size, end: Size, rate: Rate) -> Need { Need { span: Span { start, end }, rate } }

pub fn request(start: Size, end: Size, rate: Rate) -> Request {
  Request { span: Span { start, end }, rate }
}

pub const drive_type = TagType.motor(Motor { block_id: 30 })

// On this line, a request for n words takes 7.448 + 1.146 n ms, and 10 ms more for the answer.
pub fn small_project() -> Project {
  parts: List<Part> = [
    Part { id: 31, name: "Running", offset: 0, role: :state(0) },
    Part { id: 32, name: "Fault", offset: 0, role: :alarm(1) },
    Part {
      id: 33,
      name: "Speed",
      offset: 1,
      role: :number(Quantity { format: :float32, unit: "rpm" }),
    },
    Part {
      id: 34,
      name: "Hours",
      offset: 3,
      role: :number(Quantity { format: :int32 }),
      rate: :s10,
    },
  ]

  Project {
    name: "Test rig",
    controller: Controller {
      size_limit: 16,
      forbidden: [Zone { first: 104, last: 107, reason: "Locked" }],
    },
    link: Link { speed: :b19200, delay_ms: 10 },
    alarm_rate: :s1,
    alarms: [Alarm { id: 40, message: "Door open", address: 0, bit: 3 }],
    blocks: [Block { id: 30, name: "Drive", parts }],
    screens: [
      Screen {
        id: 1,
        name: "Boiler",
        widgets: [
          widget(10, "Pressure", 100, :ms250, gauge(:float32)),
          widget(11, "Burner", 102, :s1, :lamp(Lamp { bit: 0 })),
          widget(12, "Feed", 108, :s2, gauge(:int16)),
        ],
      },
      Screen {
        id: 2,
        name: "Pumps",
        widgets: [widget(20, "Pump", 200, :ms500, :motor(Motor { block_id: 30 }))],
      },
    ],
  }
}

pub fn with_tags(tags: [Tag]) -> Project { Project { ..small_project(), tags } }

// Everything in the small project but Feed is bound to a tag.
pub fn bound_project() -> Project {
  var project = small_project()
  project.tags = [
    tag(50, "P", 100, :number(:float32)),
    tag(51, "B", 102, :bit(0)),
    tag(52, "M", 200, drive_type),
    tag(53, "D", 0, :bit(3)),
  ]
  project.screens[0].widgets[0].tag_id = 50
  project.screens[0].widgets[1].tag_id = 51
  project.screens[1].widgets[0].tag_id = 52
  project.alarms[0].tag_id = 53
  project
}

// The tags lie just where a new widget, alarm or part would go without them.
pub fn with_unused_tags() -> Project {
  with_tags([
    tag(50, "Next", 109, :number(:float32)),
    tag(51, "Spare", 111, drive_type),
    tag(52, "Stop", 0, :bit(0)),
    tag(53, "Beyond", 116, :number(:int16)),
  ])
}

// The page exported the sample like this before it had tags or decimals. Only the spacing differs.
pub const earlier_export: [u8] = embed "earlier_export.json"

pub fn checked_small_project() -> Checked { accepted(small_project()) }

// One screen and no alarms, with gauges too far apart to share a request. At this speed, a request
// for one word takes exactly 34,375 µs and one for four takes 48,125, besides the delay.
pub fn far_apart(delay_ms: Delay, gauges: [(Format, Rate)]) -> Project {
  widgets = List.filled_by(
    gauges.size,
    i => widget(100 + i, "G{i}", 500 + 50 * i, gauges[i].1, gauge(gauges[i].0)),
  )
  Project {
    ..small_project(),
    link: Link { speed: :b4800, delay_ms },
    alarms: [],
    screens: [Screen { id: 1, name: "Rig", widgets }],
  }
}

// Each screen is named for its verdict. A request for one word takes 76,594 µs on this line.
pub fn one_of_each_verdict() -> Project {
  Project {
    ..small_project(),
    link: Link { speed: :b19200, delay_ms: 68 },
    alarm_rate: :s10,
    screens: [
      lamps_screen(100, "Fresh", [:s1]),
      lamps_screen(200, "Tight", [:ms250, :ms250, :ms500, :s1]),
      lamps_screen(300, "Late", [:ms100, :s10, :s10]),
      lamps_screen(400, "Overloaded", [:ms100, :ms100]),
    ],
  }
}

fn lamps_screen(id: Int, name: Str, rates: [Rate]) -> Screen {
  widgets = List.filled_by(
    rates.size,
    i => widget(id + 1 + i, "L{i}", 500 + 50 * i, rates[i], :lamp(Lamp { bit: 0 })),
  )
  Screen { id, name, widgets }
}

// Each exchange takes 117,188 µs, so either screen's lamp could fill the line by itself.
pub fn two_busy_screens() -> Project {
  lamp = Content.lamp(Lamp { bit: 0 })
  Project {
    name: "Busy rig",
    controller: Controller { size_limit: 32 },
    link: Link { speed: :b9600, delay_ms: 100 },
    alarm_rate: :s2,
    alarms: [Alarm { id: 40, message: "Door open", address: 500, bit: 0 }],
    screens: [
      Screen { id: 1, name: "Boiler", widgets: [widget(10, "Burner", 100, :ms100, lamp)] },
      Screen { id: 2, name: "Pumps", widgets: [widget(20, "Pump", 200, :ms100, lamp)] },
    ],
  }
}

// Its motors are too far apart to share a request, so each screen's plan has one for every motor.
pub fn plant_of(motors: Size) -> Project {
  var project = Project { ..small_project(), link: Link { speed: :b115200, delay_ms: 0 } }
  for i in 0..motors {
    motor = widget(100 + i, "Motor {i}", 500 + 50 * i, :ms500, :motor(Motor { block_id: 30 }))
    project.screens[i % 2].widgets.push(motor)
  }

  project
}

pub fn accepted(take project: Project) -> Checked {
  check(project) catch problem { panic("a fixture is refused: {problem.explain()}") }
}

// Gives "accepted" or the reason for refusing. As on the page, what's bound follows its tag first.
pub fn answer_to(start: Project, change: fn(edit Project)) -> Text {
  var project = copy start
  change(edit project)
  _ = check(follow_tags(project)) catch problem { return problem.explain() }
  "accepted"
}

// Each call searches afresh, so it's a check on reusing one search for a lower limit.
pub fn cheapest_requests(needs: [Need], controller: Controller, link: Link) -> List<Request> {
  Search(needs, controller, link).cheapest_requests(controller.size_limit)
}
