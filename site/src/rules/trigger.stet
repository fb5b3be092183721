// The trigger, which waits for the signal to cross a level. As in a real scope, it watches the
// signal itself and not the samples, so it catches a glitch that the samples step over.
import ./settings { Slope }
import ./signal { Signal, never_turns_back, comes_round, passes_through_its_corners }

part proofs/trigger

// A level that's only touched by the signal's very top or bottom is never crossed.
pub spec fn is_inside_swing(signal: Signal, level: Int) -> Bool {
  signal.extremes.lowest < level < signal.extremes.highest
}

// The signal was short of the level a nanosecond before `time`, and has reached it at `time`.
pub spec fn crosses(signal: Signal, level: Int, slope: Slope, time: Int) -> Bool {
  is_inside_swing(signal, level) and match slope {
    :rising => signal.voltage_at(time - 1) < level <= signal.voltage_at(time)
    :falling => signal.voltage_at(time - 1) > level >= signal.voltage_at(time)
  }
}

// There's no crossing that's later than `after`, up to and including `until`.
pub spec fn never_crosses(
  signal: Signal,
  level: Int,
  slope: Slope,
  after: Int,
  until: Int,
) -> Bool {
  every time: Int {
    if after < time <= until { not crosses(signal, level, slope, time) }
  }
}

fn has_reached(signal: Signal, level: Int, slope: Slope, time: Int) -> Bool {
  voltage = signal.voltage_at(time)
  if slope == :rising { voltage >= level } else { voltage <= level }
}

// The first crossing that's later than `after`, or none if the signal never makes one.
pub fn next_crossing(signal: Signal, level: Int, slope: Slope, after: Int) -> Int? {
  claim if result is some(time) { time > after and crosses(signal, level, slope, time) }
  claim if result is some(time) { never_crosses(signal, level, slope, after, time - 1) }
  claim if result is some(time) { time <= after + signal.period }
  claim (result is not none) == is_inside_swing(signal, level)

  if not (signal.extremes.lowest < level < signal.extremes.highest) { return none }
  proof crosses_in_every_period(signal, level, slope, after)

  // The signal can't turn back between two corners, so it's enough to look at those.
  var previous = after
  for repeat in 0..2 {
    invariant previous == max(after, after.round_down(signal.period) + repeat * signal.period)
    invariant never_crosses(signal, level, slope, after, previous)

    period_start = after.round_down(signal.period) + repeat * signal.period
    prove period_start % signal.period == 0
    for next, corner in signal.corners {
      invariant previous == max(after, period_start + signal.corners[max(next - 1, 0)].time)
      invariant never_crosses(signal, level, slope, after, previous)

      time = period_start + corner.time
      if time <= previous { continue }
      proof crosses_once_at_most(signal, level, slope, period_start, next, previous, time)
      was_short = not has_reached(signal, level, slope, previous)
      if was_short and has_reached(signal, level, slope, time) {
        return narrow_down(signal, level, slope, previous, time)
      }

      previous = time
    }
  }

  none
}

fn narrow_down(signal: Signal, level: Int, slope: Slope, from: Int, to: Int) -> Int {
  proved require from < to
  proved require not has_reached(signal, level, slope, from)
  proved require has_reached(signal, level, slope, to)
  claim from < result <= to
  claim not has_reached(signal, level, slope, result - 1)
  claim has_reached(signal, level, slope, result)

  var short = from, reached = to
  while reached - short > 1 {
    // The crossing always lies between the two ends, however close they come.
    invariant not has_reached(signal, level, slope, short)
      and has_reached(signal, level, slope, reached)

    middle = short + (reached - short) / 2
    if has_reached(signal, level, slope, middle) { reached = middle } else { short = middle }
  }

  reached
}
