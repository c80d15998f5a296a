// A widget never draws just part of a number.
import test_tabs { BoundingBox, BrowserTab, css, wait }
import ./helpers { open_with }
import ./rules/project { Meter, Quantity, Style }
import ./rules/sample { sample }

with test_tabs

fn is_within(inner: BoundingBox, outer: BoundingBox) -> Bool {
  outer.x <= inner.x
    and inner.x + inner.width <= outer.x + outer.width
    and outer.y <= inner.y
    and inner.y + inner.height <= outer.y + outer.height
}

// In the editor, and then in the preview.
fn expect_eight_digits(tab: BrowserTab, selector: Str) {
  for button in ["Preview", "Stop"] {
    expect tab.texts(css(selector)) is [shown] and shown.starts_with("-")
    expect digits_in(tab.texts(css(selector))).size == 8
    expect is_within(tab.bounding_box(css(selector)), tab.bounding_box(css(".face")))
    tab.click(button)
    wait(500ms)
  }
}

fn digits_in(texts: [Text]) -> List<u8> { texts.join("").bytes.filter(it => it.is_digit()) }

const far_below_zero = Quantity { format: :int32, low: -99_999_999, high: -10_000_000 }

test "a meter at its narrowest shows the minus and all eight digits" {
  set_time_limit(120s)
  var project = sample().project
  var bottles = copy project.screens[0].widgets[3]
  style = each(Style.readout, Style.gauge, Style.tank, Style.trend)
  bottles.content = :meter(Meter { style, quantity: far_below_zero })
  bottles.frame.width = 4
  project.screens[0].widgets = [bottles]
  expect_eight_digits(open_with(project), ".figure")
}

test "a motor at its narrowest shows the minus and all eight digits" {
  var project = sample().project
  var drive = copy project.screens[0].widgets[6]
  drive.frame.width = 4
  project.screens[0].widgets = [drive]
  project.blocks[0].parts[3].role = :number(Quantity { ..far_below_zero, format: :float32 })
  expect_eight_digits(open_with(project), ".line:nth-child(2) .amount")
}
