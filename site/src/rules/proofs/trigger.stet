// Why the trigger misses no crossing, though it only looks at the corners.
part of trigger

// If there's a crossing between two corners, the signal is short of the level until then, and
// stays past it afterward.
proof fn crosses_once_at_most(
  signal: Signal,
  level: Int,
  slope: Slope,
  period_start: Int,
  next: Int,
  from: Int,
  to: Int,
) {
  require period_start % signal.period == 0 and 1 <= next < signal.corners.size
  require Int.min_value() <= from <= to <= Int.max_value()
  require period_start + signal.corners[next - 1].time <= from
  require to <= period_start + signal.corners[next].time
  claim every time: Int {
    if from < time <= to and crosses(signal, level, slope, time) {
      every other: Int {
        if from <= other <= to { is_past(signal, level, slope, other) == (other >= time) }
      }
    }
  }

  prove every early: Int {
    every late: Int {
      if from <= early <= late <= to {
        if signal.corners[next - 1].voltage <= signal.corners[next].voltage {
          signal.voltage_at(early) <= signal.voltage_at(late)
        } else {
          signal.voltage_at(early) >= signal.voltage_at(late)
        }
      }
    }
  } by {
    never_turns_back(signal, period_start, next, early, late)
  }
}

spec fn is_past(signal: Signal, level: Int, slope: Slope, time: Int) -> Bool {
  if slope == :rising { signal.voltage_at(time) >= level } else { signal.voltage_at(time) <= level }
}

// Without a crossing, the signal couldn't get from one extreme round to the other.
proof fn crosses_in_every_period(signal: Signal, level: Int, slope: Slope, start: Int) {
  require is_inside_swing(signal, level)
  claim if Int.min_value() <= start <= Int.max_value() - signal.period {
    not never_crosses(signal, level, slope, start, start + signal.period)
  }

  end = start + signal.period
  if Int.min_value() <= start
      and end <= Int.max_value()
      and never_crosses(signal, level, slope, start, end)
      and signal.corners.first_where(it => it.voltage < level) is some(low)
      and signal.corners.first_where(it => it.voltage > level) is some(high) {
    (short, past) = if slope == :rising { (low, high) } else { (high, low) }
    passes_through_its_corners(signal)
    comes_round(signal, start, short.time)
    comes_round(signal, start, past.time)
    stays_short(signal, level, slope, start + (short.time - start).floor_mod(signal.period), end)
    stays_short(signal, level, slope, start, start + (past.time - start).floor_mod(signal.period))
  }
}

proof fn stays_short(signal: Signal, level: Int, slope: Slope, from: Int, to: Int) {
  require Int.min_value() <= from <= to <= Int.max_value()
  require is_inside_swing(signal, level) and never_crosses(signal, level, slope, from, to)
  require not is_past(signal, level, slope, from)
  claim not is_past(signal, level, slope, to)
  decreases to - from

  if from < to { stays_short(signal, level, slope, from, to - 1) }
}
