// The bottling line that a first visit opens. One of its screens overloads the line on purpose.
import ./checked { Checked, check }
import ./frame { Frame }
import ./link { Link }
import ./memory { Address, Controller, Zone }
import ./project {
  Alarm, Bit, Block, Bound, Color, Content, Format, Lamp, Meter, Motor, Part, Project, Quantity,
  Screen, Style, Widget,
}
import ./rate { Rate }

const drive_id = 10
const starter_id = 20

pub fn sample() -> Checked {
  project = Project {
    name: "Bottling line 3",
    controller: Controller { size_limit: 32, forbidden },
    link: Link { speed: :b9600, delay_ms: 10 },
    alarm_rate: :s1,
    alarms,
    blocks: [drive(), starter()],
    screens: [
      screen(100, "Filler", filler()),
      screen(200, "Conveyors", conveyors()),
      screen(300, "Pasteurizer", pasteurizer()),
    ],
  }

  check(project) catch problem { panic("the sample is refused: {problem.explain()}") }
}

// It has the sample's connection and blocks, but nothing on its one screen.
pub fn empty_project() -> Project {
  controller = Controller { size_limit: 32 }
  screens: List<Screen> = [Screen { id: 100, name: "Screen 1" }]
  Project { ..sample().project, name: "New panel", controller, alarms: [], screens }
}

const forbidden: List<Zone> = [
  Zone { first: 16, last: 63, reason: "Safety processor" },
  Zone { first: 116, last: 119, reason: "Reading clears the counters" },
  Zone { first: 412, last: 415, reason: "Recipe being loaded" },
]

const alarms: List<Alarm> = [
  Alarm { id: 1, message: "Emergency stop pressed", address: 0, bit: 0 },
  Alarm { id: 2, message: "Guard door open", address: 0, bit: 1 },
  Alarm { id: 3, message: "Air pressure low", address: 2, bit: 0 },
]

fn drive() -> Block {
  parts: List<Part> = [
    Part { id: 11, name: "Running", offset: 0, role: :state(0) },
    Part { id: 12, name: "Fault", offset: 0, role: :alarm(1) },
    Part { id: 13, name: "Speed", offset: 1, role: :number(up_to(1500, "rpm", :int16)) },
    Part { id: 14, name: "Current", offset: 2, role: :number(up_to(16, "A", :float32)) },
    Part { id: 15, name: "Winding", offset: 4, role: :number(up_to(120, "°C", :int16)), rate: :s2 },
    Part {
      id: 16,
      name: "Run time",
      offset: 6,
      role: :number(up_to(9000, "h", :int32)),
      rate: :s10,
    },
  ]

  Block { id: drive_id, name: "Variable drive", parts }
}

fn starter() -> Block {
  parts: List<Part> = [
    Part { id: 21, name: "Running", offset: 0, role: :state(0) },
    Part { id: 22, name: "Tripped", offset: 0, role: :alarm(1) },
    Part { id: 23, name: "Current", offset: 2, role: :number(up_to(10, "A", :float32)) },
  ]

  Block { id: starter_id, name: "Direct starter", parts }
}

// A widget's name, its frame as (x, y, width, height), its address, its rate and what it shows.
type Row = (Text, (Size, Size, Size, Size), Address, Rate, Content)

fn filler() -> List<Row> {
  [
    ("Buffer tank", (0, 0, 8, 16), 100, :s2, meter(:tank, 5000, "l", :float32)),
    ("Fill pressure", (8, 0, 12, 11), 102, :ms250, meter(:gauge, 6, "bar", :float32)),
    ("Line speed", (20, 0, 12, 11), 104, :ms250, meter(:gauge, 400, "/min", :int16)),
    ("Bottles today", (8, 11, 12, 5), 110, :s2, meter(:readout, 200_000, "", :int32)),
    ("Rejects", (20, 11, 12, 5), 112, :s2, meter(:readout, 900, "", :int32)),
    ("Product temperature", (0, 16, 20, 10), 106, :s1, meter(:trend, 20, "°C", :float32)),
    ("Filler drive", (32, 0, 16, 11), 200, :ms500, motor(drive_id)),
    ("Capper", (32, 11, 16, 7), 208, :s1, motor(starter_id)),
    ("Automatic", (32, 18, 8, 4), 120, :s1, lamp(0, :green)),
    ("CO₂ valve", (40, 18, 8, 4), 120, :s1, lamp(1, :blue)),
    ("Caps low", (32, 22, 8, 4), 120, :s1, lamp(2, :amber)),
    ("Rinser", (40, 22, 8, 4), 121, :s1, lamp(0, :blue)),
  ]
}

fn conveyors() -> List<Row> {
  [
    ("Infeed", (0, 0, 16, 11), 216, :ms100, motor(drive_id)),
    ("Rinser belt", (16, 0, 16, 11), 224, :ms250, motor(drive_id)),
    ("Labeller belt", (32, 0, 16, 11), 232, :ms500, motor(drive_id)),
    ("Buffer table", (0, 11, 16, 11), 240, :ms500, motor(drive_id)),
    ("Packer belt", (16, 11, 16, 11), 248, :ms500, motor(drive_id)),
    ("Belt tension", (32, 11, 16, 11), 140, :ms100, meter(:gauge, 800, "N", :float32)),
    ("Bottles at infeed", (0, 22, 16, 4), 121, :ms250, lamp(1, :green)),
    ("Table nearly full", (16, 22, 16, 4), 121, :s1, lamp(2, :amber)),
  ]
}

fn pasteurizer() -> List<Row> {
  [
    ("Heating zone", (0, 0, 26, 9), 400, :ms500, meter(:trend, 100, "°C", :float32)),
    ("Holding zone", (0, 9, 26, 9), 402, :ms500, meter(:trend, 100, "°C", :float32)),
    ("Cooling zone", (0, 18, 26, 8), 404, :ms500, meter(:trend, 40, "°C", :float32)),
    ("Hot water", (26, 0, 8, 18), 408, :s2, meter(:tank, 100, "%", :int16)),
    ("Steam pressure", (34, 0, 14, 11), 416, :ms250, meter(:gauge, 10, "bar", :float32)),
    ("Spray pump", (34, 11, 14, 7), 256, :s1, motor(starter_id)),
    ("Energy used", (26, 18, 14, 5), 420, :s10, meter(:readout, 9000, "kWh", :float64)),
  ]
}

fn screen(id: Int, name: Str, rows: [Row]) -> Screen {
  var widgets = List<Widget>()
  for index, row in rows {
    (label, (x, y, width, height), address, rate, content) = row
    frame = Frame { x, y, width, height }
    widgets.push(Widget { id: id + 1 + index, name: label, frame, address, rate, content })
  }

  Screen { id, name, widgets }
}

fn up_to(high: Bound, unit: Str, format: Format) -> Quantity { Quantity { format, high, unit } }

fn meter(style: Style, high: Bound, unit: Str, format: Format) -> Content {
  :meter(Meter { style, quantity: up_to(high, unit, format) })
}

fn lamp(bit: Bit, color: Color) -> Content { :lamp(Lamp { bit, color }) }

fn motor(block_id: Int) -> Content { :motor(Motor { block_id }) }
