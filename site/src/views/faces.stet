// How each kind of widget looks on the panel.
import ../rules/project { Color, Quantity, Widget, bound_text }
import ../rules/reading { Reading, level_of, trend_ms }
import ./digits { Digits }
import ./motor_face { MotorFace }

// There's a reading for each of the widget's values.
pub view Face(widget: Widget, readings: [Reading]) {
  is_stale = readings.any(reading => reading.is_stale)

  <div class="face" class.stale={is_stale} class.dimmed={widget.is_hidden}>
    match widget.content {
      :meter(meter) => {
        <span class="name">{widget.name}</span>
        match meter.style {
          :gauge => <Gauge reading={readings[0]} quantity={meter.quantity}/>
          :tank => <Tank reading={readings[0]} quantity={meter.quantity}/>
          :trend => <Trend reading={readings[0]} quantity={meter.quantity}/>
          :readout => <div class="readout">
            <Figure reading={readings[0]} quantity={meter.quantity}/>
          </div>
        }
      }
      :lamp(lamp) => <Lamp name={widget.name} color={lamp.color} is_on={readings[0].is_on()}/>
      :motor(_) => <MotorFace name={widget.name} readings={readings}/>
    }
    if is_stale { <span class="stale-mark">"Stale"</span> }
  </div>
}

view Figure(reading: Reading, quantity: Quantity) {
  <span class="figure">
    <Digits text={reading.text(quantity)}/><small>" {quantity.unit}"</small>
  </span>
}

// The dial is an arc of 240 degrees around the origin.
const dial = "M -36.4 21 A 42 42 0 1 1 36.4 21"

view Gauge(reading: Reading, quantity: Quantity) {
  level = reading.level(quantity)

  <div class="gauge">
    <svg viewBox="-52 -49 104 86" aria-hidden="true">
      <path class="track" d={dial}/>
      <path class="swept" d={dial} pathLength="100" stroke-dasharray="{level * 100.0} 101"/>
      for tick in 0..=20 {
        <line
          class="tick"
          y1="-36"
          y2={if tick % 5 == 0 { -30 } else { -33 }}
          transform="rotate({tick * 12 - 120})"
        />
      }
      <path class="needle" d="M -2 0 L 0 -33 L 2 0 Z" style.rotate="{level * 240.0 - 120.0}deg"/>
      <circle class="hub" r="3.6"/>
    </svg>
    <div class="ends" aria-hidden="true">
      <Digits text={bound_text(quantity.low)}/>
      <Digits text={bound_text(quantity.high)}/>
    </div>
  </div>
  <div class="under-dial"><Figure reading={reading} quantity={quantity}/></div>
}

view Tank(reading: Reading, quantity: Quantity) {
  <div class="vessel">
    <div class="liquid" style.height="{reading.level(quantity) * 100.0}%"></div>
  </div>
  <div class="under-tank"><Figure reading={reading} quantity={quantity}/></div>
}

// Points in a box that's 300 wide and 100 high, with the present at the right.
fn trend_points(reading: Reading, quantity: Quantity) -> Text {
  points = reading.samples.map(sample => {
    x = 300.0 - F64(reading.now_ms - sample.at_ms) * 300.0 / F64(trend_ms)
    y = 100.0 - level_of(sample.number, quantity) * 100.0
    "{x.to_fixed(1)},{y.to_fixed(1)}"
  })

  points.join(" ")
}

view Trend(reading: Reading, quantity: Quantity) {
  <div class="corner"><Figure reading={reading} quantity={quantity}/></div>
  <div class="plot">
    <div class="axis">
      <span><Digits text={bound_text(quantity.high)}/></span>
      <span><Digits text={bound_text(quantity.low)}/></span>
    </div>
    <svg viewBox="0 0 300 100" preserveAspectRatio="none" aria-hidden="true">
      <path class="rules" d="M0 0H300M0 50H300M0 100H300M100 0V100M200 0V100"/>
      <polyline points={trend_points(reading, quantity)}/>
    </svg>
  </div>
}

view Lamp(name: Str, color: Color, is_on: Bool) {
  <div class="lamp">
    <span
      class="bulb"
      class.on={is_on}
      data-color={color}
      role="img"
      aria-label={if is_on { "On" } else { "Off" }}
    ></span>
    <span class="lamp-name">{name}</span>
  </div>
}
