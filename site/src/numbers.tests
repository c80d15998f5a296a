// A widget never draws just part of a number.
import test_tabs { BoundingBox, BrowserTab, css, wait }
import ./helpers { open_with }
import ./rules/fixtures { small_project }
import ./rules/frame { Frame }
import ./rules/project { Content, Meter, Motor, Project, Quantity, Style, Widget }
import ./rules/sample { sample }

with test_tabs

fn is_within(inner: BoundingBox, outer: BoundingBox) -> Bool {
  outer.x <= inner.x
    and inner.x + inner.width <= outer.x + outer.width
    and outer.y <= inner.y
    and inner.y + inner.height <= outer.y + outer.height
}

// In the editor, and then in the preview.
fn expect_eight_digits(tab: BrowserTab, selector: Str) {
  for button in ["Preview", "Stop"] {
    expect tab.texts(css(selector)) is [shown] and shown.starts_with("-")
    expect digits_in(tab.texts(css(selector))).size == 8
    expect is_within(tab.bounding_box(css(selector)), tab.bounding_box(css(".face")))
    tab.click(button)
    wait(500ms)
  }
}

fn digits_in(texts: [Text]) -> List<u8> { texts.join("").bytes.filter(it => it.is_digit()) }

const far_below_zero = Quantity { format: :int32, low: -99_999_999, high: -10_000_000 }

test "a meter at its narrowest shows the minus and all eight digits" {
  set_time_limit(120s)
  var project = sample().project
  var bottles = copy project.screens[0].widgets[3]
  style = each(Style.readout, Style.gauge, Style.tank, Style.trend)
  bottles.content = :meter(Meter { style, quantity: far_below_zero })
  bottles.frame.width = 4
  project.screens[0].widgets = [bottles]
  expect_eight_digits(open_with(project), ".figure .digits")
}

test "a motor at its narrowest shows the minus and all eight digits" {
  var project = sample().project
  var drive = copy project.screens[0].widgets[6]
  drive.frame.width = 4
  project.screens[0].widgets = [drive]
  project.blocks[0].parts[3].role = :number(Quantity { ..far_below_zero, format: :float32 })
  expect_eight_digits(open_with(project), ".line:nth-child(2) .amount .digits")
}

// Each number is at its full size in the last.
const widths: [Size] = [4, 5, 6, 7, 8, 10, 12, 16, 48]

// Every kind of widget that has a number, at each of the widths. They may lie on each other, since
// each is measured by itself.
fn every_width(quantity: Quantity, is_hidden: Bool) -> Project {
  var project = small_project()
  project.blocks[0].parts.truncate(3)
  project.blocks[0].parts[2].role = :number(quantity)
  meters = Style.all.map(style => Content.meter(Meter { style, quantity }))
  var widgets = List<Widget>()
  for content in meters + [Content.motor(Motor { block_id: 30 })] {
    for width in widths {
      frame = Frame { x: 0, y: 0, width, height: 10 }
      (id, address) = (100 + widgets.size, if content is :motor(_) { 200 } else { 201 })
      widgets.push(Widget { id, name: "Rig", frame, address, rate: :ms100, content, is_hidden })
    }
  }

  project.screens[0].widgets = widgets
  project.screens.truncate(1)
  project
}

// Where a kind of widget draws its numbers. `feature` is something that only that kind has.
data Layout { feature: Text, numbers: List<Text>, on_the_dial: List<Text> = [] }

const layouts: List<Layout> = [
  Layout {
    feature: ".gauge",
    numbers: [".figure"],
    on_the_dial: [".ends > :first-child", ".ends > :last-child"],
  },
  Layout { feature: ".plot", numbers: [".figure", ".axis > :first-child", ".axis > :last-child"] },
  Layout { feature: ".vessel", numbers: [".figure"] },
  Layout { feature: ".readout", numbers: [".figure"] },
  Layout { feature: ".lines", numbers: [".amount"] },
]

// The boxes of one part of one kind of widget, at each of the widths in turn.
fn at_each_width(tab: BrowserTab, layout: Layout, part: Str) -> List<BoundingBox> {
  boxes = tab.bounding_boxes(css(".placed:has({layout.feature}) {part}"))
  expect boxes.size == widths.size
  boxes
}

fn expect_whole_numbers(tab: BrowserTab, mark: Str?) {
  // No name or unit has a digit, so these find any number that the rest would miss.
  expect digits_in(tab.texts(css(".face"))) == digits_in(tab.texts(css(".digits")))
  expect tab.count(css(".digits"))
    == widths.size * layouts.sum(it => it.numbers.size + it.on_the_dial.size)

  for layout in layouts { expect_whole_numbers_in(tab, layout, mark) }
}

fn expect_whole_numbers_in(tab: BrowserTab, layout: Layout, mark: Str?) {
  cell = tab.bounding_box(css("#field")).width / 48.0
  faces = at_each_width(tab, layout, ".face")
  marks = if mark is some(selector) { at_each_width(tab, layout, selector) } else { [] }
  numbers = Map.of(
    layout.numbers + layout.on_the_dial,
    part => (part, at_each_width(tab, layout, "{part} .digits")),
  )

  for part, boxes in numbers {
    texts = tab.texts(css(".placed:has({layout.feature}) {part} .digits"))
    full_width = boxes.last()?.width else panic("there are widths")
    for at, number in boxes {
      if texts[at] == "– – –" { continue }
      expect number.width > 0.0 and is_within(number, faces[at])
      expect numbers.count((_, others) => ink_of(others[at]).overlaps(ink_of(number))) == 1
      if marks.get(at) is some(cover) { expect not cover.overlaps(ink_of(number)) }

      // One that has room keeps its size. A gauge's scale follows the size of its dial.
      if full_width + 2.0 * cell < faces[at].width and not layout.on_the_dial.has(part) {
        expect number.width.is_near(full_width, 0.1)
      }
    }
  }
}

// A line of text has some space above and below its digits.
fn ink_of(line: BoundingBox) -> BoundingBox {
  BoundingBox { ..line, y: line.y + 0.12 * line.height, height: 0.76 * line.height }
}

const scales: List<Quantity> = [
  Quantity { format: :int16, high: 900 },
  Quantity { format: :int32, high: 200_000, unit: "bottles" },
  Quantity { ..far_below_zero, unit: "A" },
  Quantity { format: :float64, low: -999_999_998.999, high: -999_999_998.111, unit: "WWWWWWWW" },
]

test "every number is whole and uncovered in the editor, at any width" {
  set_time_limit(120s)
  is_hidden = each(false, true)
  tab = open_with(every_width(scales[each(0..4)], is_hidden))
  expect_whole_numbers(tab, if is_hidden { ".hidden-mark" } else { none })
}

// Each answer takes over 200 ms, so every widget is soon stale.
test "every number is whole and uncovered in the preview, even on a phone" {
  set_time_limit(120s)
  var project = every_width(scales[each(0..4)], false)
  project.link.delay_ms = 200
  tab = open_with(project)
  tab.click("Preview")
  wait(500ms)
  expect tab.count(css(".stale-mark")) == 5 * widths.size
  expect_whole_numbers(tab, ".stale-mark")
  tab.resize(390, 800)
  expect_whole_numbers(tab, ".stale-mark")
}
