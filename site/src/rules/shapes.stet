// The kinds of signal that turn up on the bench.
import math { tau }
import ./signal {
  Burst, Corner, Pulse, Signal, lies_on_line, never_turns_back, passes_through_its_corners,
}

part proofs/shapes

// With this many corners in a cycle, a curve that fills the screen is off by less than a pixel.
const corners_per_cycle = 96

// Corners along a curve, which is given how far through `duration` each one is, from 0 up to 1.
fn corners_along(duration: Int, count: Int, curve: fn(F64) -> F64) -> List<Corner> {
  List.filled_by(count, i => Corner {
    time: duration * i / count,
    voltage: curve(F64(i) / F64(count)).round().to_int() else panic("a curve must be finite"),
  })
}

pub fn sine(period: Int, peak: Int) -> Signal {
  corners = corners_along(period, corners_per_cycle, part => F64(peak) * (tau * part).sin())
  Signal(corners, period, period)
}

// A note whose second harmonic makes it lopsided. A stronger one would cross some levels twice in a
// cycle, and the trace would hop between them.
pub fn plucked_note(period: Int, peak: Int) -> Signal {
  corners = corners_along(period, 2 * corners_per_cycle, part => {
    F64(peak) * (0.9 * (tau * part).sin() + 0.22 * (2.0 * tau * part - 0.6).sin())
  })

  Signal(corners, period, period / 2)
}

// A square wave from 0 V, with the rounded shoulders that come of charging a capacitor.
pub fn rounded_square(period: Int, high: Int) -> Signal {
  corners = corners_along(period, corners_per_cycle, part => {
    left_to_go = (-30.0 * part.floor_mod(0.5)).exp()
    F64(high) * (if part < 0.5 { 1.0 - left_to_go } else { left_to_go })
  })

  Signal(corners, period, period)
}

// A supply whose capacitor is topped up quickly, and then drains for the rest of each cycle.
pub fn rippling_supply(period: Int, level: Int, ripple: Int) -> Signal {
  corners = corners_along(period, corners_per_cycle, part => {
    charge = if part < 0.25 { (tau * part).sin() } else { (1.0 - part) / 0.75 }
    F64(level) + F64(ripple) * charge
  })

  Signal(corners, period, period)
}

// The signal is halfway between its extremes at time 0, and again one `detail` later. In between it
// stays on one side of halfway, and for the rest of the period on the other.
pub spec fn is_one_pulse(signal: Signal) -> Bool {
  signal.extremes.lowest < signal.extremes.highest
    and (is_pulse_toward(signal, 1) or is_pulse_toward(signal, -1))
}

// A swing may be an odd number of microvolts, so halfway is only exact to a half of one.
spec fn is_pulse_toward(signal: Signal, direction: Int) -> Bool {
  every time in 0..signal.period {
    beyond = direction * past_half(signal, time)
    (time > signal.detail or beyond >= -1) and (0 < time < signal.detail or beyond <= 1)
  }
}

// One pulse at the start of each period. It's halfway from `rest` to `peak` at time 0, and again at
// `width`, which is the signal's detail.
pub fn pulse(period: Int, width: Int, rest: Int, peak: Int) -> Signal {
  claim result.period == period and result.detail == width and result.burst is none
  claim result.extremes.lowest == min(rest, peak) and result.extremes.highest == max(rest, peak)
  claim if rest != peak { is_one_pulse(result) }

  half_edge = width / 40
  corners: List<Corner> = [
    Corner { time: 0, voltage: (rest + peak) / 2 },
    Corner { time: half_edge, voltage: peak },
    Corner { time: width - half_edge, voltage: peak },
    Corner { time: width + half_edge, voltage: rest },
    Corner { time: period - half_edge, voltage: rest },
  ]
  pulsing = Signal(corners, period, width)
  proof has_its_width(pulsing, half_edge, rest, peak)
  pulsing
}

// What's timed is a real pulse: either the signal's only one, or one of its burst.
pub spec fn has_true_width(signal: Signal) -> Bool {
  match signal.burst {
    none => is_one_pulse(signal)
    some(given) => is_made_of(signal, given.pulses) and given.pulses.has(given.asked)
  }
}

// The signal is above halfway during each pulse, and below it until the next. Its detail is the
// narrowest of them.
spec fn is_made_of(signal: Signal, pulses: [Pulse]) -> Bool {
  signal.extremes.lowest < signal.extremes.highest
    and (every it in pulses { signal.detail <= it.width })
    and (any it in pulses { signal.detail == it.width })
    and every i in 0..pulses.size {
      is_pulse_until(signal, pulses[i], next_start_of(signal, pulses, i))
    }
}

spec fn next_start_of(signal: Signal, pulses: [Pulse], index: Int) -> Int {
  if 0 <= index + 1 < pulses.size { pulses[index + 1].start } else { signal.period }
}

spec fn is_pulse_until(signal: Signal, it: Pulse, next_start: Int) -> Bool {
  end = it.start + it.width
  (every time in it.start..=end { past_half(signal, time) >= -1 })
    and every time in end..=next_start { past_half(signal, time) <= 1 }
}

spec fn past_half(signal: Signal, time: Int) -> Int {
  2 * signal.voltage_at(time) - signal.extremes.lowest - signal.extremes.highest
}

// Pulses from 0 V up to `peak`, of which the first starts at time 0. `asked` is an index into them.
pub fn burst(period: Int, pulses: [Pulse], asked: Int, peak: Int) -> Signal {
  claim if peak > 0 { has_true_width(result) }

  narrowest = pulses.map(it => it.width).min() else panic("a burst has pulses")

  // Every edge is as steep as the others, so any level is crossed at the same point of each.
  half_edge = narrowest / 40
  var corners = List<Corner>()
  for i, it in pulses {
    invariant corners.size == 5 * i
    invariant every done in 0..i {
      has_corners(corners, 5 * done, pulses[done], half_edge, peak)
    }

    next_start = pulses.get(i + 1)?.start else period
    corners.push(Corner { time: it.start, voltage: peak / 2 })
    corners.push(Corner { time: it.start + half_edge, voltage: peak })
    corners.push(Corner { time: it.end() - half_edge, voltage: peak })
    corners.push(Corner { time: it.end() + half_edge, voltage: 0 })
    corners.push(Corner { time: next_start - half_edge, voltage: 0 })
  }

  pulsing = Signal(corners, period, narrowest, burst: Burst { pulses, asked: pulses[asked] })
  proof has_its_pulses(pulsing, pulses, half_edge, peak)
  pulsing
}

// A kick at the start of each period, which rings and dies away. Each ring lasts for `cycle`.
pub fn ringing_kick(period: Int, cycle: Int, strength: Int) -> Signal {
  rings = 8
  var corners = corners_along(rings * cycle, rings * corners_per_cycle / 2, part => {
    turns = F64(rings) * part
    F64(strength) * (-0.7 * turns).exp() * (tau * turns).sin()
  })

  corners.push(Corner { time: rings * cycle, voltage: 0 })
  Signal(corners, period, cycle)
}
