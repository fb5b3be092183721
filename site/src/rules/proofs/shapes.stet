// Why a pulse is as wide as it was asked to be.
part of shapes

proof fn has_its_width(signal: Signal, half_edge: Int, rest: Int, peak: Int) {
  require signal.corners.size == 6
  require signal.corners[0].voltage == (rest + peak) / 2
  require signal.corners[1].voltage == peak and signal.corners[2].voltage == peak
  require signal.corners[3].voltage == rest and signal.corners[4].voltage == rest
  require signal.corners[2].time == signal.detail - half_edge
  require signal.corners[3].time == signal.detail + half_edge
  claim if rest != peak { is_one_pulse(signal) }

  (corners, width) = (signal.corners, signal.detail)
  passes_through_its_corners(signal)
  lies_on_line(signal, 0, 3, width)
  prove half_edge * (rest - peak) / (2 * half_edge) == (rest - peak) / 2
  prove signal.voltage_at(width) == peak + (rest - peak) / 2
  stays_between(signal, 1, 0, corners[1].time)
  stays_between(signal, 2, corners[1].time, corners[2].time)
  stays_between(signal, 3, corners[2].time, width)
  stays_between(signal, 3, width, corners[3].time)
  stays_between(signal, 4, corners[3].time, corners[4].time)
  stays_between(signal, 5, corners[4].time, corners[5].time)
}

proof fn stays_between(signal: Signal, next: Int, from: Int, to: Int) {
  require 1 <= next < signal.corners.size
  require signal.corners[next - 1].time <= from <= to <= signal.corners[next].time
  claim every time in from..=to {
    (first, last) = (signal.voltage_at(from), signal.voltage_at(to))
    min(first, last) <= signal.voltage_at(time) <= max(first, last)
  } by {
    never_turns_back(signal, 0, next, from, time)
    never_turns_back(signal, 0, next, time, to)
  }
}

// The five corners from `at` rise through halfway, stay at `peak`, and then fall to 0 V.
spec fn has_corners(corners: [Corner], at: Int, it: Pulse, half_edge: Int, peak: Int) -> Bool {
  0 <= at
    and at + 5 <= corners.size
    and corners[at].time == it.start
    and corners[at].voltage == peak / 2
    and corners[at + 1].voltage == peak
    and corners[at + 2].voltage == peak
    and corners[at + 2].time == it.start + it.width - half_edge
    and corners[at + 3].time == it.start + it.width + half_edge
    and corners[at + 3].voltage == 0
    and corners[at + 4].voltage == 0
}

proof fn has_its_pulses(signal: Signal, pulses: [Pulse], half_edge: Int, peak: Int) {
  require pulses.size > 0 and signal.corners.size == 5 * pulses.size + 1
  require every i in 0..pulses.size {
    has_corners(signal.corners, 5 * i, pulses[i], half_edge, peak)
  }

  claim if peak > 0 {
    signal.extremes.lowest == 0 and signal.extremes.highest == peak
  }

  claim if peak > 0 {
    every i in 0..pulses.size {
      is_pulse_until(signal, pulses[i], next_start_of(signal, pulses, i))
    }
  }

  if peak > 0 {
    prove every at in 0..5 * pulses.size { 0 <= signal.corners[at].voltage <= peak }

    prove every i in 0..pulses.size {
      is_pulse_until(signal, pulses[i], next_start_of(signal, pulses, i))
    } by {
      has_this_pulse(signal, 5 * i, pulses[i], half_edge, peak)
    }
  }
}

proof fn has_this_pulse(signal: Signal, at: Int, it: Pulse, half_edge: Int, peak: Int) {
  require has_corners(signal.corners, at, it, half_edge, peak) and at + 5 < signal.corners.size
  require signal.corners[at + 5].voltage == peak / 2
  require signal.extremes.lowest == 0 and signal.extremes.highest == peak
  claim is_pulse_until(signal, it, signal.corners[at + 5].time)

  (corners, end) = (signal.corners, it.start + it.width)
  passes_through_its_corners(signal)
  lies_on_line(signal, 0, at + 3, end)
  prove half_edge * (0 - peak) / (2 * half_edge) == (0 - peak) / 2
  prove signal.voltage_at(end) == peak + (0 - peak) / 2
  stays_between(signal, at + 1, it.start, corners[at + 1].time)
  stays_between(signal, at + 2, corners[at + 1].time, corners[at + 2].time)
  stays_between(signal, at + 3, corners[at + 2].time, end)
  stays_between(signal, at + 3, end, corners[at + 3].time)
  stays_between(signal, at + 4, corners[at + 3].time, corners[at + 4].time)
  stays_between(signal, at + 5, corners[at + 4].time, corners[at + 5].time)
}
