// Why a pulse is as wide as it was asked to be.
part of shapes

proof fn has_its_width(signal: Signal, half_edge: Int, rest: Int, peak: Int) {
  require signal.corners.size == 6
  require signal.corners[0].voltage == (rest + peak) / 2
  require signal.corners[1].voltage == peak and signal.corners[2].voltage == peak
  require signal.corners[3].voltage == rest and signal.corners[4].voltage == rest
  require signal.corners[2].time == signal.detail - half_edge
  require signal.corners[3].time == signal.detail + half_edge
  claim if rest != peak { is_one_pulse(signal) }

  (corners, width) = (signal.corners, signal.detail)
  passes_through_its_corners(signal)
  lies_on_line(signal, 0, 3, width)
  prove half_edge * (rest - peak) / (2 * half_edge) == (rest - peak) / 2
  prove signal.voltage_at(width) == peak + (rest - peak) / 2
  stays_between(signal, 1, 0, corners[1].time)
  stays_between(signal, 2, corners[1].time, corners[2].time)
  stays_between(signal, 3, corners[2].time, width)
  stays_between(signal, 3, width, corners[3].time)
  stays_between(signal, 4, corners[3].time, corners[4].time)
  stays_between(signal, 5, corners[4].time, corners[5].time)
}

proof fn stays_between(signal: Signal, next: Int, from: Int, to: Int) {
  require 1 <= next < signal.corners.size
  require signal.corners[next - 1].time <= from <= to <= signal.corners[next].time
  claim every time in from..=to {
    (first, last) = (signal.voltage_at(from), signal.voltage_at(to))
    min(first, last) <= signal.voltage_at(time) <= max(first, last)
  } by {
    never_turns_back(signal, 0, next, from, time)
    never_turns_back(signal, 0, next, time, to)
  }
}
