// The ways in which a trace can mislead someone who takes a measurement from it.
import ./measure { Quantity, is_within }
import ./run { hops, is_unsteady }
import ./settings { Settings, points_per_division }
import ./signal { Extremes, Signal }
import ./trace { Trace, is_between_peaks, runs_off_screen, stays_between_peaks, true_delay }

// Two samples a cycle avoid a false wave, but it takes about ten to show a shape's edges and peaks.
pub const fewest_samples = 10

// A trace may use this much of an answer's 5%. On one that's only a division tall, the rest lets
// each cursor be a point out.
pub const height_tolerance_percent = 3

// A flat top goes on creeping up, so a sweep may stay short of a peak by this much of the swing.
const peak_tolerance_percent = 1

// These are in the order in which they're best put right.
pub table Flaw     | label: Str {
  wrong_multiplier | "Wrong multiplier"
  clipped          | "Clipped"
  too_flat         | "Too flat"
  untriggered      | "Not triggered"
  unsteady         | "Unsteady"
  undersampled     | "Undersampled"
  too_narrow       | "Too narrow"
  out_of_view      | "Out of view"
  missed_peak      | "Missed a peak"
}

// The claims judge the code by these spec functions, which are written apart from it so that a slip
// there is caught.

spec fn is_steady(trace: Trace) -> Bool {
  trace.is_triggered and not is_unsteady(trace.source, trace.settings)
}

// At 25 samples to a division, the signal's finest detail gets fewer than ten.
pub spec fn has_too_few_samples(trace: Trace) -> Bool {
  25 * trace.source.signal.detail < 10 * trace.settings.time_per_division()
}

// With its dim strip, the screen is 10.4 divisions wide.
pub spec fn holds_count(settings: Settings, signal: Signal) -> Bool {
  10 * settings.cycles * signal.period <= 104 * settings.time_per_division()
}

// Somewhere in the sweep or its dim strip, the real signal is short of its top by at most 1% of its
// peak to peak, and the same goes for its bottom.
spec fn shows_both_peaks(trace: Trace, later_by: Int) -> Bool {
  (signal, division) = (trace.source.signal, trace.settings.time_per_division())
  Extremes { lowest, highest } = signal.extremes
  left_edge = trace.start + true_delay(trace.settings) + later_by
  (from, to) = (left_edge - 4 * division / 10, left_edge + 10 * division)
  shows_top = any time: Int {
    from <= time <= to and 100 * (highest - signal.voltage_at(time)) <= highest - lowest
  }

  shows_bottom = any time: Int {
    from <= time <= to and 100 * (signal.voltage_at(time) - lowest) <= highest - lowest
  }

  shows_top and shows_bottom
}

// Through the probe that's really there, the trace's own height is within 3% of the signal's.
pub spec fn has_true_height(trace: Trace) -> Bool {
  truth = trace.source.signal.extremes.highest - trace.source.signal.extremes.lowest
  division = trace.settings.sensitivity() * trace.source.probe.factor
  trace.heights.min() is some(bottom)
    and trace.heights.max() is some(top)
    and 97 * truth <= (top - bottom) * division <= 103 * truth
}

pub fn flaws_of(trace: Trace, quantity: Quantity) -> List<Flaw> {
  claim result.has(:clipped) == runs_off_screen(trace)
  claim result.has(:undersampled) == has_too_few_samples(trace)
  claim result.has(:untriggered) != trace.is_triggered
  claim result.has(:unsteady) == (trace.is_triggered and is_unsteady(trace.source, trace.settings))
  claim result.has(:wrong_multiplier)
    == (quantity == :peak_to_peak and trace.settings.multiplier != trace.source.probe)
  claim if result.has(:unsteady) {
    not result.has(:out_of_view) and not result.has(:missed_peak)
  }

  // A frequency's size and view go by the counted cycles together.
  claim if quantity == :frequency {
    together = trace.settings.cycles * trace.source.signal.period
    result.has(:too_narrow)
        == (together < trace.settings.time_per_division() and not has_too_few_samples(trace))
      and result.has(:out_of_view)
        == (is_steady(trace) and not holds_count(trace.settings, trace.source.signal))
  }

  // A steady voltage is out of view exactly when its sweep stays over 1% short of a peak.
  claim if quantity == :peak_to_peak {
    result.has(:out_of_view) == (is_steady(trace) and not shows_both_peaks(trace, 0))
  }

  // A voltage's trace is never sound if it's over 3% out, and no other is said to miss a peak.
  claim if quantity == :peak_to_peak and not has_true_height(trace) {
    not result.is_empty()
  } else {
    not result.has(:missed_peak)
  }

  Flaw.all.filter(flaw => has_flaw(trace, quantity, flaw))
}

fn has_flaw(trace: Trace, quantity: Quantity, flaw: Flaw) -> Bool {
  match flaw {
    :wrong_multiplier => quantity.is_voltage and trace.settings.multiplier != trace.source.probe
    :clipped => trace.is_clipped()
    :too_flat => is_flat(trace)
    :untriggered => not trace.is_triggered
    :unsteady => trace.is_triggered and not stands_still(trace)
    :undersampled => is_undersampled(trace)
    :too_narrow =>
      not quantity.is_voltage and is_narrow(trace, quantity) and not is_undersampled(trace)

    // What a moving trace has in view is a matter of luck, and it's flagged already.
    :out_of_view => stands_still(trace) and not is_in_view(trace, quantity)
    :missed_peak => quantity.is_voltage and misses_a_peak(trace)
  }
}

fn stands_still(trace: Trace) -> Bool {
  trace.is_triggered and not hops(trace.source, trace.settings)
}

// How many points tall the whole signal would be, if the screen had no edges.
pub fn full_height(trace: Trace) -> Int {
  (bottom, top) = trace.source.peak_heights(trace.settings)
  top - bottom
}

pub fn drawn_height(trace: Trace) -> Int {
  claim result <= full_height(trace)

  prove every i in 0..trace.heights.size { is_between_peaks(trace, trace.heights[i]) } by {
    stays_between_peaks(trace, i)
  }

  (some(low), some(high)) =
    (trace.heights.min(), trace.heights.max()) else panic("a trace has samples")
  high - low
}

// Ten samples a cycle can still step over a sharp peak.
fn misses_a_peak(trace: Trace) -> Bool {
  as_probed = Settings { ..trace.settings, multiplier: trace.source.probe }
  drawn = as_probed.volts_across(drawn_height(trace))
  if is_within(height_tolerance_percent, drawn, trace.source.signal.extremes.swing()) {
    return false
  }

  // Any other flaw would explain the wrong height better.
  stands_still(trace)
    and is_in_view(trace, :peak_to_peak)
    and not (trace.is_clipped() or is_flat(trace) or is_undersampled(trace))
}

pub fn is_flat(trace: Trace) -> Bool { full_height(trace) < points_per_division }

fn is_undersampled(trace: Trace) -> Bool { undersamples(trace.settings, trace.source.signal) }

pub fn undersamples(settings: Settings, signal: Signal) -> Bool {
  signal.detail < fewest_samples * settings.sample_interval()
}

// How long the counted cycles last together, or the pulse does.
pub fn timed_length(trace: Trace, quantity: Quantity) -> Int {
  signal = trace.source.signal
  if quantity == :frequency {
    trace.settings.cycles * signal.period
  } else {
    signal.timed_part().width
  }
}

fn is_narrow(trace: Trace, quantity: Quantity) -> Bool {
  timed_length(trace, quantity) < trace.settings.time_per_division()
}

// Whether the sweep covers all that the measurement needs: the counted cycles, both peaks, or a
// whole pulse. With `later_by`, it's whether it would after that much more Delay.
pub fn is_in_view(trace: Trace, quantity: Quantity, later_by: Int = 0) -> Bool {
  claim if quantity == :peak_to_peak { result == shows_both_peaks(trace, later_by) }

  signal = trace.source.signal
  (first, last) = trace.time_span()
  (from, to) = (first + later_by, last + later_by)
  match quantity {
    :frequency => timed_length(trace, quantity) <= to - from
    :peak_to_peak => {
      (whole, seen) = (signal.extremes, signal.extremes_between(from, to))
      shortfall = max(whole.highest - seen.highest, seen.lowest - whole.lowest)
      100 * shortfall <= peak_tolerance_percent * whole.swing()
    }
    :width => {
      pulse = signal.timed_part()
      (from - pulse.start).round_up(signal.period) + pulse.end() <= to
    }
  }
}
