// The real signal, which is what the probe's tip touches.
//
// All through the rules, times are whole nanoseconds and voltages are whole microvolts. So a claim
// about them is exact, and no rounding builds up however long the page stays open.
part proofs/signal

pub const microsecond = 1_000
pub const millisecond = 1_000_000
pub const second = 1_000_000_000

pub const millivolt = 1_000
pub const volt = 1_000_000

// No signal on the bench takes over a second to repeat, or goes beyond a kilovolt.
pub type Phase = Int where 0 <= it <= second
pub type Voltage = Int where -1000 * volt <= it <= 1000 * volt

pub data Corner { time: Phase, voltage: Voltage }

pub data Extremes { lowest: Int, highest: Int }

pub fn Extremes.swing(self) -> Int { @highest - @lowest }

pub fn Extremes.include(edit self, voltage: Int) {
  @lowest = min(@lowest, voltage)
  @highest = max(@highest, voltage)
}

// A pulse's times are at half its height.
pub data Pulse { start: Phase, width: Phase }

pub fn Pulse.end(self) -> Int { @start + @width }

// Several pulses at the start of each period, and the one whose width is wanted.
pub data Burst { pulses: List<Pulse>, asked: Pulse }

// A voltage that runs in straight lines from corner to corner, and repeats for ever.
pub type Signal {
  pub readonly corners: List<Corner>,
  pub readonly period: Int,
  // How long the briefest thing worth seeing lasts, such as one cycle or one glitch.
  pub readonly detail: Int,
  pub readonly extremes: Extremes,
  pub readonly mean: Int,
  pub readonly burst: Burst?,
}
  claim 0 < @detail <= @period
  claim if @burst is some(burst) { 0 < burst.asked.width <= @period }
  // The first corner is at time 0, and the last is its repeat, one period later.
  claim @corners.size >= 2 and @corners[0].time == 0 and @corners[@corners.size - 1].time == @period
  claim @corners[@corners.size - 1].voltage == @corners[0].voltage
  claim every later in 0..@corners.size {
    every earlier in 0..later { @corners[earlier].time < @corners[later].time }
  }
  // The extremes are those of the corners, and `voltage_at` never goes beyond them.
  claim every corner in @corners { @extremes.lowest <= corner.voltage <= @extremes.highest }
  claim any corner in @corners { corner.voltage == @extremes.lowest }
  claim any corner in @corners { corner.voltage == @extremes.highest }
  // The mean is the area under one period over its length, in whole microvolts.
  claim @mean == twice_the_area_under(@corners, @corners.size) / (2 * @period)
  // So AC coupling never leaves the whole signal on one side of ground.
  claim @extremes.lowest <= @mean <= @extremes.highest

// Each of the first `count` corners makes a trapezoid with the one before it.
spec fn twice_the_area_under(corners: [Corner], count: Int) -> Int {
  if not (2 <= count <= corners.size) { return 0 }
  (left, right) = (corners[count - 2], corners[count - 1])
  twice_the_area_under(corners, count - 1)
    + (right.time - left.time) * (left.voltage + right.voltage)
}

pub fn Signal.new(
  take corners: List<Corner>,
  period: Int,
  detail: Int,
  take burst: Burst? = none,
) -> Signal {
  require corners.size > 0 and corners[0].time == 0 and corners[corners.size - 1].time < period
  require every i in 1..corners.size { corners[i - 1].time < corners[i].time }
  require 0 < detail <= period
  require if burst is some(given) { 0 < given.asked.width <= period }
  claim result.period == period and result.detail == detail and result.burst == old burst
  claim result.corners.size == old corners.size + 1
  claim every i, corner in old corners { result.corners[i] == corner }

  first = corners[0].voltage
  corners.push(Corner { time: period, voltage: first })

  var extremes = Extremes { lowest: first, highest: first }, twice_the_area = 0
  for i in 1..corners.size {
    (from, to) = (corners[i - 1], corners[i])
    extremes.include(to.voltage)
    twice_the_area += (from.voltage + to.voltage) * (to.time - from.time)
  }

  proof area_is_bounded(corners, corners.size, extremes.lowest, extremes.highest)
  Signal { corners, period, detail, extremes, mean: twice_the_area / (2 * period), burst }
}

// What the cursors have to span to time it. Except in a burst, that's its finest detail.
pub fn Signal.timed_part(self) -> Pulse { @burst?.asked else Pulse { start: 0, width: @detail } }

// The voltage on the straight line between two corners, rounded toward the first.
pub spec fn on_line(left: Corner, right: Corner, phase: Int) -> Int {
  require left.time < right.time

  left.voltage + (phase - left.time) * (right.voltage - left.voltage) / (right.time - left.time)
}

pub fn Signal.voltage_at(self, time: Int) -> Int {
  claim never panics
  claim every i in 1..@corners.size {
    if @corners[i - 1].time <= time.floor_mod(@period) < @corners[i].time {
      result == on_line(@corners[i - 1], @corners[i], time.floor_mod(@period))
    }
  }

  claim @extremes.lowest <= result <= @extremes.highest

  phase = time.floor_mod(@period)
  next = @corner_after(phase)
  (from, to) = (@corners[next - 1], @corners[next])
  from.voltage + (to.voltage - from.voltage) * (phase - from.time) / (to.time - from.time)
}

// The signal passes through every corner, and so it does reach both of its extremes.
pub proof fn passes_through_its_corners(signal: Signal) {
  claim every corner in signal.corners { signal.voltage_at(corner.time) == corner.voltage }
}

fn Signal.corner_after(self, phase: Int) -> Int {
  @corners.partition_point(corner => corner.time <= phase)
}

spec fn stays_within(signal: Signal, range: Extremes, from: Int, to: Int) -> Bool {
  every time in from..=to { range.lowest <= signal.voltage_at(time) <= range.highest }
}

spec fn reaches(signal: Signal, voltage: Int, from: Int, to: Int) -> Bool {
  any time in from..=to { signal.voltage_at(time) == voltage }
}

// The lowest and highest voltage from one time to another. Unlike sampling, this misses no peak.
pub fn Signal.extremes_between(self, from: Int, to: Int) -> Extremes {
  claim stays_within(self, result, from, to)
  claim if from <= to {
    reaches(self, result.lowest, from, to) and reaches(self, result.highest, from, to)
  }

  if to - from >= @period {
    proof reaches_its_extremes(self, from, to)
    return @extremes
  }

  first = @voltage_at(from)
  var found = Extremes { lowest: first, highest: first }
  found.include(@voltage_at(to))

  var period_start = from.round_down(@period)
  var next = @corner_after(from - period_start)
  while period_start + @corners[next].time < to {
    invariant from < period_start + @corners[next].time
    invariant stays_within(self, found, from, max(from, period_start + @corners[next - 1].time))
    invariant found.lowest <= @voltage_at(to) <= found.highest

    proof lies_on_line(self, period_start, next, period_start + @corners[next].time)
    proof stays_between_ends(self, period_start, next, from, period_start + @corners[next].time)
    found.include(@corners[next].voltage)
    next += 1
    if next == @corners.size {
      next = 1
      period_start += @period
    }
  }

  proof stays_between_ends(self, period_start, next, from, to)
  found
}
