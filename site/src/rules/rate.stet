// How often a value is read.

// Every period divides the cycle, so the traffic on the line repeats after this long.
pub const cycle_ms = 10_000

// The rows go from the fastest to the slowest.
pub table Rate | period_ms: Int | label: Str {
  ms100        | 100            | "100 ms"
  ms250        | 250            | "250 ms"
  ms500        | 500            | "500 ms"
  s1           | 1000           | "1 s"
  s2           | 2000           | "2 s"
  s10          | 10_000         | "10 s"
}

claim every rate: Rate { cycle_ms % rate.period_ms == 0 }

pub fn Rate.reads_per_cycle(self) -> Int { cycle_ms / @period_ms }

pub fn Rate.slower(self) -> Rate? { Rate.all.get(Int(self) + 1) }

expect Rate.all.map(rate => rate.reads_per_cycle()) == [100, 40, 20, 10, 5, 1]
expect Rate.ms500.slower() == Rate.s1 and Rate.s10.slower() is none
