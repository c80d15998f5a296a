// A project that's small enough to work out by hand.
import ./checked { Checked, check }
import ./frame { Frame }
import ./link { Link }
import ./memory { Address, Controller, Zone }
import ./project {
  Alarm, Block, Content, Format, Lamp, Meter, Motor, Part, Project, Quantity, Screen, Widget,
}
import ./rate { Rate }

pub fn widget(id: Int, name: Str, address: Address, rate: Rate, take content: Content) -> Widget {
  Widget {
    id,
    name,
    frame: Frame { x: 0, y: 0, width: 10, height: 10 }.moved(id % 10 * 10, 0),
    address,
    rate,
    content,
  }
}

pub fn gauge(format: Format) -> Content {
  :meter(Meter { style: :gauge, quantity: Quantity { format, unit: "bar" } })
}

// On this line, a request for n words takes 7.448 + 1.146 n ms, and 10 ms more for the answer.
pub fn small_project() -> Project {
  parts: List<Part> = [
    Part { id: 31, name: "Running", offset: 0, role: :state(0) },
    Part { id: 32, name: "Fault", offset: 0, role: :alarm(1) },
    Part {
      id: 33,
      name: "Speed",
      offset: 1,
      role: :number(Quantity { format: :float32, unit: "rpm" }),
    },
    Part {
      id: 34,
      name: "Hours",
      offset: 3,
      role: :number(Quantity { format: :int32 }),
      rate: :s10,
    },
  ]

  Project {
    name: "Test rig",
    controller: Controller {
      size_limit: 16,
      forbidden: [Zone { first: 104, last: 107, reason: "Locked" }],
    },
    link: Link { speed: :b19200, delay_ms: 10 },
    alarm_rate: :s1,
    alarms: [Alarm { id: 40, message: "Door open", address: 0, bit: 3 }],
    blocks: [Block { id: 30, name: "Drive", parts }],
    screens: [
      Screen {
        id: 1,
        name: "Boiler",
        widgets: [
          widget(10, "Pressure", 100, :ms250, gauge(:float32)),
          widget(11, "Burner", 102, :s1, :lamp(Lamp { bit: 0 })),
          widget(12, "Feed", 108, :s2, gauge(:int16)),
        ],
      },
      Screen {
        id: 2,
        name: "Pumps",
        widgets: [widget(20, "Pump", 200, :ms500, :motor(Motor { block_id: 30 }))],
      },
    ],
  }
}

pub fn checked_small_project() -> Checked {
  check(small_project()) catch _ { panic("the small project is sound") }
}
