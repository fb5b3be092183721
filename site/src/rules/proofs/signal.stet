// Facts about straight lines, for the proofs about signals.
part of signal

proof fn area_is_bounded(corners: [Corner], count: Int, low: Int, high: Int) {
  require 1 <= count <= corners.size and corners[0].time == 0
  require every i in 1..corners.size { corners[i - 1].time < corners[i].time }
  require every corner in corners { low <= corner.voltage <= high }
  claim 2 * low * corners[count - 1].time <= twice_the_area_under(corners, count)
  claim twice_the_area_under(corners, count) <= 2 * high * corners[count - 1].time

  if count > 1 { area_is_bounded(corners, count - 1, low, high) }
}

// From one corner to the next, in any period, the signal only rises or only falls.
pub proof fn never_turns_back(signal: Signal, period_start: Int, next: Int, early: Int, late: Int) {
  require period_start % signal.period == 0 and 1 <= next < signal.corners.size
  require Int.min_value() <= early <= late <= Int.max_value()
  require period_start + signal.corners[next - 1].time <= early
  require late <= period_start + signal.corners[next].time
  claim if signal.corners[next - 1].voltage <= signal.corners[next].voltage {
    signal.voltage_at(early) <= signal.voltage_at(late)
  } else {
    signal.voltage_at(early) >= signal.voltage_at(late)
  }

  lies_on_line(signal, period_start, next, early)
  lies_on_line(signal, period_start, next, late)
}

pub proof fn lies_on_line(signal: Signal, period_start: Int, next: Int, time: Int) {
  require period_start % signal.period == 0 and 1 <= next < signal.corners.size
  require Int.min_value() <= time <= Int.max_value()
  require signal.corners[next - 1].time <= time - period_start <= signal.corners[next].time
  claim signal.voltage_at(time)
    == on_line(signal.corners[next - 1], signal.corners[next], time - period_start)

  phase_of(signal.period, period_start, time)
}

proof fn phase_of(period: Int, period_start: Int, time: Int) {
  require period > 0 and period_start % period == 0
  require period_start <= time <= period_start + period
  claim time.floor_mod(period)
    == if time == period_start + period { 0 } else { time - period_start }
}

// Wherever a period starts, it passes through each phase, and ends as it began.
pub proof fn comes_round(signal: Signal, start: Int, phase: Phase) {
  require Int.min_value() <= start <= Int.max_value() - signal.period
  claim signal.voltage_at(start + (phase - start).floor_mod(signal.period))
    == signal.voltage_at(phase)
  claim signal.voltage_at(start + signal.period) == signal.voltage_at(start)

  whole_periods_keep_phase(signal.period, phase, -(phase - start).floor_div(signal.period))
  whole_periods_keep_phase(signal.period, start, 1)
}

proof fn whole_periods_keep_phase(period: Int, time: Int, count: Int) {
  require period > 0
  claim (time + count * period).floor_mod(period) == time.floor_mod(period)
}

// On the line that leads to a corner, from `from` at the earliest, no voltage is beyond the ends'.
proof fn stays_between_ends(signal: Signal, period_start: Int, next: Int, from: Int, to: Int) {
  require period_start % signal.period == 0 and 1 <= next < signal.corners.size
  require Int.min_value() <= from <= Int.max_value()
  require Int.min_value() <= to <= Int.max_value()
  require to <= period_start + signal.corners[next].time

  spec start = max(from, period_start + signal.corners[next - 1].time)
  claim every time in start..=to {
    (first, last) = (signal.voltage_at(start), signal.voltage_at(to))
    min(first, last) <= signal.voltage_at(time) <= max(first, last)
  }

  prove every time in start..=to {
    (first, last) = (signal.voltage_at(start), signal.voltage_at(to))
    min(first, last) <= signal.voltage_at(time) <= max(first, last)
  } by {
    never_turns_back(signal, period_start, next, start, time)
    never_turns_back(signal, period_start, next, time, to)
  }
}

// Any stretch of a whole period holds both the top and the bottom.
proof fn reaches_its_extremes(signal: Signal, from: Int, to: Int) {
  require Int.min_value() <= from and from + signal.period <= to <= Int.max_value()
  claim reaches(signal, signal.extremes.lowest, from, to)
  claim reaches(signal, signal.extremes.highest, from, to)

  passes_through_its_corners(signal)
  if signal.corners.first_where(it => it.voltage == signal.extremes.lowest) is some(low)
      and signal.corners.first_where(it => it.voltage == signal.extremes.highest) is some(high) {
    comes_round(signal, from, low.time)
    comes_round(signal, from, high.time)
  }
}
