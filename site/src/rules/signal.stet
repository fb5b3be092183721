// The real signal, which is what the probe's tip touches.
//
// All through the rules, times are whole nanoseconds and voltages are whole microvolts. So a claim
// about them is exact, and no rounding builds up however long the page stays open.

pub const microsecond = 1_000
pub const millisecond = 1_000_000
pub const second = 1_000_000_000

pub const millivolt = 1_000
pub const volt = 1_000_000

// No signal on the bench takes over a second to repeat, or goes beyond a kilovolt.
pub type Phase = Int where 0 <= it <= second
pub type Voltage = Int where -1000 * volt <= it <= 1000 * volt

pub data Corner { time: Phase, voltage: Voltage }

pub data Extremes { lowest: Int, highest: Int }

pub fn Extremes.swing(self) -> Int { @highest - @lowest }

pub fn Extremes.include(edit self, voltage: Int) {
  @lowest = min(@lowest, voltage)
  @highest = max(@highest, voltage)
}

// A voltage that runs in straight lines from corner to corner, and repeats for ever.
pub type Signal {
  pub readonly corners: List<Corner>,
  pub readonly period: Int,
  // How long the briefest thing worth seeing lasts, such as one cycle or one glitch.
  pub readonly detail: Int,
  pub readonly extremes: Extremes,
  pub readonly mean: Int,
}
  claim 0 < @detail <= @period
  // The first corner is at time 0, and the last is its repeat, one period later.
  claim @corners.size >= 2 and @corners[0].time == 0 and @corners[@corners.size - 1].time == @period

pub fn Signal.new(take corners: List<Corner>, period: Int, detail: Int) -> Signal {
  require corners.size > 0 and corners[0].time == 0 and corners[corners.size - 1].time < period
  require every i in 1..corners.size { corners[i - 1].time < corners[i].time }
  require 0 < detail <= period

  first = corners[0].voltage
  corners.push(Corner { time: period, voltage: first })

  var extremes = Extremes { lowest: first, highest: first }, twice_the_area = 0
  for i in 1..corners.size {
    (from, to) = (corners[i - 1], corners[i])
    extremes.include(to.voltage)
    twice_the_area += (from.voltage + to.voltage) * (to.time - from.time)
  }

  Signal { corners, period, detail, extremes, mean: twice_the_area / (2 * period) }
}

pub fn Signal.voltage_at(self, time: Int) -> Int {
  claim never panics

  phase = time.floor_mod(@period)
  next = @corner_after(phase)
  (from, to) = (@corners[next - 1], @corners[next])
  from.voltage + (to.voltage - from.voltage) * (phase - from.time) / (to.time - from.time)
}

fn Signal.corner_after(self, phase: Int) -> Int {
  @corners.partition_point(corner => corner.time <= phase)
}

// The lowest and highest voltage from one time to another. Unlike sampling, this misses no peak.
pub fn Signal.extremes_between(self, from: Int, to: Int) -> Extremes {
  if to - from >= @period { return @extremes }

  first = @voltage_at(from)
  var found = Extremes { lowest: first, highest: first }
  found.include(@voltage_at(to))

  var period_start = from.round_down(@period)
  var next = @corner_after(from - period_start)
  while period_start + @corners[next].time < to {
    found.include(@corners[next].voltage)
    next += 1
    if next == @corners.size {
      next = 1
      period_start += @period
    }
  }

  found
}
