// A motor's faceplate, which has a lamp for each bit of its block and a line for each number.
import ../rules/reading { Reading }
import ./digits { Digits }

pub view MotorFace(name: Str, readings: [Reading]) {
  is_running = readings.any(it => it.is_on() and it.value.kind is :bit(_) and not it.value.is_alarm)
  has_fault = readings.any(it => it.is_on() and it.value.is_alarm)

  <div class="head" class.running={is_running} class.fault={has_fault}>
    <svg viewBox="-12 -12 24 24" aria-hidden="true">
      <circle class="rotor" r="10.5" pathLength="12"/>
      <path d="M -4.2 4 V -4 L 0 1.5 L 4.2 -4 V 4"/>
    </svg>
    <div class="titles">
      <span class="motor-name">{name}</span>
      <span class="bits">
        for index, reading in readings key index {
          if reading.value.kind is :bit(_) {
            <span class="bit" class.on={reading.is_on()} class.alarm={reading.value.is_alarm}>
              {reading.value.part_name else ""}
            </span>
          }
        }
      </span>
    </div>
  </div>
  <div class="lines">
    for index, reading in readings key index {
      if reading.value.kind is :number(quantity) {
        <div class="line">
          <span class="part">{reading.value.part_name else ""}</span>
          <span class="bar"><span style.width="{reading.level(quantity) * 100.0}%"></span></span>
          <span class="amount">
            <Digits text={reading.text(quantity)}/><small>" {quantity.unit}"</small>
          </span>
        </div>
      }
    }
  </div>
}
