// The serial line between the panel and the controller, and the time that requests take on it.
// Times are whole microseconds, so that loads add up exactly.
import json { Json }
import ./rate { cycle_ms }
import ./requests { Request }

// A byte is sent with a start bit, a parity bit and a stop bit.
const bits_per_byte = 11

// The question takes eight bytes, and the answer takes five as well as its words.
const framing_bytes = 13

pub const cycle_us = cycle_ms * 1000

pub table Speed | baud: Int {
  b4800         | 4800
  b9600         | 9600
  b19200        | 19_200
  b38400        | 38_400
  b115200       | 115_200
}

pub type Delay = Int where 0 <= it <= 200, "The delay is 0 to 200 ms."

// `delay_ms` is how long the controller thinks before it answers.
pub data Link { speed: Speed, delay_ms: Delay }
pub Link is Json

// The time from the first bit of a question to the last bit of its answer.
pub fn Link.time_us(self, words: Int) -> Int {
  // It's 13 bytes and two for each word, at 11 bits a byte and rounded up, and then the delay.
  spec sending_us = result - @delay_ms * 1000
  claim (sending_us - 1) * @speed.baud
    < (13 + 2 * words) * 11 * 1_000_000
    <= sending_us * @speed.baud

  bits = (framing_bytes + 2 * words) * bits_per_byte
  (bits * 1_000_000).ceil_div(@speed.baud) + @delay_ms * 1000
}

// The time in each cycle that the line spends on a request.
pub fn Link.busy_us(self, request: Request) -> Int {
  @time_us(request.span.size()) * request.rate.reads_per_cycle()
}

pub fn Link.total_busy_us(self, plan: [Request]) -> Int { plan.sum(request => @busy_us(request)) }

// Time in a cycle, as a load. It's rounded up, so a line that's over its limit never shows 100.0%.
pub fn percent(busy_us: Int) -> Text {
  tenths = (busy_us * 1000).ceil_div(cycle_us)
  "{tenths / 10}.{tenths % 10}%"
}

pub fn milliseconds(time_us: Int) -> Text { "{(F64(time_us) / 1000.0).to_fixed(1)} ms" }

// One word makes 15 bytes, or 165 bits, and 32 words make 847 bits.
expect Link { speed: :b9600, delay_ms: 0 }.time_us(1) == 17_188
expect Link { speed: :b19200, delay_ms: 10 }.time_us(32) == 54_115

expect [0, 1, 5_550_000, cycle_us, cycle_us + 1].map(percent)
  == ["0.0%", "0.1%", "55.5%", "100.0%", "100.1%"]
