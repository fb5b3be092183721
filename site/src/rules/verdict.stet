// Judges an answer, both by its number and by the trace that it was taken from.
import ./flaws { Flaw, drawn_height, flaws_of, full_height, holds_count, shows_both_peaks }
import ./measure { Cursors, Quantity, is_close }
import ./run { is_unsteady }
import ./settings { Settings }
import ./signal { Signal }
import ./trace { Trace, runs_off_screen }

pub table Grade | label: Str | summary: Str {
  trusted       | "Trusted"  | "The right number, from a trace that you can believe."
  flagged       | "Flagged"  | "The number is right, but this trace can't prove it."
  misled        | "Misled"   | "The number is wrong, and the trace couldn't be trusted."
  misread       | "Misread"  | "The trace was sound, but the cursors were off."
}

// Only `judge` can make a verdict, so these claims hold of any that's shown or logged.
pub type Verdict {
  pub readonly trace: Trace,
  pub readonly quantity: Quantity,
  pub readonly cursors: Cursors,
  pub readonly answer: Int,
  pub readonly truth: Int,
  pub readonly flaws: List<Flaw>,
  pub readonly grade: Grade,
}
  // The answer is what the cursors read on that trace, and the truth is its signal's.
  claim is_reading(@answer, @quantity, @trace.settings, @cursors)
  claim @truth == true_value(@quantity, @trace.source.signal)
  // The grade says two things: whether the number was right, and whether the trace was sound.
  claim (@grade is :trusted | :flagged) == is_right(@answer, @truth)
  claim (@grade is :trusted | :misread) == @flaws.is_empty()
  // A right number from a clipped or undersampled trace is flagged.
  claim if is_right(@answer, @truth) {
    if runs_off_screen(@trace) or is_undersampled(@trace) { @grade == :flagged }
  }
  // Nobody is told that a clipped, undersampled or rolling trace was sound, whatever their number.
  claim if runs_off_screen(@trace) or is_undersampled(@trace) or not @trace.is_triggered {
    @grade is :flagged | :misled
  }
  // An answer from an unsteady trace is never trusted, and its cursors aren't blamed.
  claim if is_unsteady(@trace.source, @trace.settings) { @grade is :flagged | :misled }
  // Nobody is told that their cursors were off when they were well placed.
  claim if is_well_placed(@cursors, @quantity, @trace) { @grade != :misread }

// A division is 100 points. A frequency is in millihertz, and is Cycles over the cursors' time.
spec fn is_reading(answer: Int, quantity: Quantity, settings: Settings, cursors: Cursors) -> Bool {
  points = max(cursors.a, cursors.b) - min(cursors.a, cursors.b)
  time = points * settings.time_per_division() / 100
  match quantity {
    :frequency => time > 0 and answer == settings.cycles * 1_000_000_000_000 / time
    :peak_to_peak => answer == points * (settings.sensitivity() * settings.multiplier.factor) / 100
    :width => answer == time
  }
}

// The cursors are each within 0.01 div of the top and bottom of what's drawn, or they span the real
// pulse or as many real cycles as were counted, give or take a sample.
spec fn is_well_placed(cursors: Cursors, quantity: Quantity, trace: Trace) -> Bool {
  (low, high) = (min(cursors.a, cursors.b), max(cursors.a, cursors.b))
  (signal, division) = (trace.source.signal, trace.settings.time_per_division())
  match quantity {
    :peak_to_peak => trace.heights.min() is some(bottom)
      and trace.heights.max() is some(top)
      and (low - bottom).abs() <= 1
      and (high - top).abs() <= 1
    :frequency =>
      ((high - low) * division - 100 * trace.settings.cycles * signal.period).abs() <= 4 * division
    :width => ((high - low) * division - 100 * true_value(:width, signal)).abs() <= 4 * division
  }
}

pub spec fn true_value(quantity: Quantity, signal: Signal) -> Int {
  match quantity {
    :frequency => 1_000_000_000_000 / signal.period
    :peak_to_peak => signal.extremes.highest - signal.extremes.lowest
    :width => if signal.burst is some(burst) { burst.asked.width } else { signal.detail }
  }
}

// At 25 samples to a division, the signal's finest detail gets fewer than ten.
spec fn is_undersampled(trace: Trace) -> Bool {
  25 * trace.source.signal.detail < 10 * trace.settings.time_per_division()
}

// Through the probe that's really there, the trace's own height is within 3% of the signal's.
spec fn has_true_height(trace: Trace) -> Bool {
  truth = true_value(:peak_to_peak, trace.source.signal)
  division = trace.settings.sensitivity() * trace.source.probe.factor
  trace.heights.min() is some(bottom)
    and trace.heights.max() is some(top)
    and 97 * truth <= (top - bottom) * division <= 103 * truth
}

pub spec fn is_right(answer: Int, truth: Int) -> Bool { 95 * truth <= 100 * answer <= 105 * truth }

// There's no verdict while the cursors lie together, since they read nothing.
pub fn judge(trace: Trace, quantity: Quantity, cursors: Cursors) -> Verdict? {
  claim (result is none) == (cursors.a == cursors.b)
  claim if result is some(verdict) {
    verdict.trace == trace and verdict.quantity == quantity and verdict.cursors == cursors
  }

  claim if result is some(verdict) {
    verdict.flaws.has(:clipped) == runs_off_screen(trace)
      and verdict.flaws.has(:undersampled) == is_undersampled(trace)
      and verdict.flaws.has(:untriggered) != trace.is_triggered
      and verdict.flaws.has(:unsteady)
        == (trace.is_triggered and is_unsteady(trace.source, trace.settings))
      and verdict.flaws.has(:wrong_multiplier)
        == (quantity == :peak_to_peak and trace.settings.multiplier != trace.source.probe)
  }

  claim if result is some(verdict) and verdict.flaws.has(:unsteady) {
    not verdict.flaws.has(:out_of_view) and not verdict.flaws.has(:missed_peak)
  }

  // A frequency's size and view go by the counted cycles together.
  claim if quantity == :frequency and result is some(verdict) {
    together = trace.settings.cycles * trace.source.signal.period
    is_steady = trace.is_triggered and not is_unsteady(trace.source, trace.settings)
    verdict.flaws.has(:too_narrow)
        == (together < trace.settings.time_per_division() and not is_undersampled(trace))
      and verdict.flaws.has(:out_of_view)
        == (is_steady and not holds_count(trace.settings, trace.source.signal))
  }

  // A steady voltage is out of view exactly when its sweep stays over 1% short of the top or
  // bottom.
  claim if quantity == :peak_to_peak and result is some(verdict) {
    is_steady = trace.is_triggered and not is_unsteady(trace.source, trace.settings)
    verdict.flaws.has(:out_of_view) == (is_steady and not shows_both_peaks(trace, 0))
  }

  // A voltage's trace is never sound if it's over 3% out, and no other is said to miss a peak.
  claim if result is some(verdict) {
    if quantity == :peak_to_peak and not has_true_height(trace) {
      not verdict.flaws.is_empty()
    } else {
      not verdict.flaws.has(:missed_peak)
    }
  }

  // Nobody is told to trust a trace that rolls, a false slow wave, or a mislabeled voltage.
  claim if result is some(verdict) and verdict.grade == :trusted {
    trace.is_triggered
      and 2 * trace.settings.sample_interval() < trace.source.signal.period
      and (quantity != :peak_to_peak or trace.settings.multiplier == trace.source.probe)
  }

  answer = try quantity.reading(trace.settings, cursors)
  truth = quantity.truth(trace.source.signal)
  found = flaws_of(trace, quantity)
  grade = grade_for(is_close(answer, truth), found.is_empty())

  // On a sound trace, what's timed is a division wide or more, so a sample is 4% of it at most.
  spec time = cursors.gap() * trace.settings.time_per_division() / 100
  prove trace.settings.time_per_division() % 100 == 0
  prove 100 * time == cursors.gap() * trace.settings.time_per_division()
  proof near_times_give_near_frequencies(time, trace.source.signal.period, trace.settings.cycles)
  prove if quantity == :width and found.is_empty() and is_well_placed(cursors, quantity, trace) {
    is_right(answer, truth)
  }

  prove if quantity == :frequency
      and found.is_empty()
      and is_well_placed(cursors, quantity, trace) {
    is_right(answer, truth)
  }

  // A point is worth a whole number of microvolts, so a height is read without rounding.
  spec as_probed = Settings { ..trace.settings, multiplier: trace.source.probe }
  spec point = trace.settings.sensitivity() * trace.source.probe.factor / 100
  spec swing = true_value(:peak_to_peak, trace.source.signal)
  prove 100 * point == trace.settings.sensitivity() * trace.source.probe.factor
  prove has_true_height(trace) == (97 * swing <= 100 * drawn_height(trace) * point <= 103 * swing)
  prove as_probed.volts_across(drawn_height(trace)) == drawn_height(trace) * point
  prove if quantity == :peak_to_peak and trace.settings.multiplier == trace.source.probe {
    100 * answer == cursors.gap() * trace.settings.volts_per_division()
      and trace.settings.volts_per_division() == 100 * point
  }

  prove if quantity == :peak_to_peak and found.is_empty() {
    full_height(trace) >= 100 and has_true_height(trace) and answer == cursors.gap() * point
  }

  proof a_true_height_leaves_slack(trace, cursors.gap())
  prove if quantity == :peak_to_peak
      and found.is_empty()
      and is_well_placed(cursors, quantity, trace) {
    is_right(answer, truth)
  }

  Verdict { trace, quantity, cursors, answer, truth, flaws: found, grade }
}

// A time that's 4% out gives a frequency that's under 5% out, even after both are rounded.
proof fn near_times_give_near_frequencies(time: Int, period: Int, cycles: Int) {
  require 0 < period <= 1_000_000_000 and 1 <= cycles <= 20
  claim if 24 * cycles * period <= 25 * time <= 26 * cycles * period {
    is_right(cycles * 1_000_000_000_000 / time, 1_000_000_000_000 / period)
  }
}

// On a trace that's a division tall and within 3%, a gap that's two points out is within 5%.
proof fn a_true_height_leaves_slack(trace: Trace, gap: Int) {
  spec point = trace.settings.sensitivity() * trace.source.probe.factor / 100
  spec truth = true_value(:peak_to_peak, trace.source.signal)
  claim if full_height(trace) >= 100 and has_true_height(trace) {
    if (gap - drawn_height(trace)).abs() <= 2 { is_right(gap * point, truth) }
  }

  prove 100 * point == trace.settings.sensitivity() * trace.source.probe.factor
  prove (full_height(trace) - 1) * point < truth
  prove has_true_height(trace) == (97 * truth <= 100 * drawn_height(trace) * point <= 103 * truth)
  two_points_are_slack(gap, drawn_height(trace), full_height(trace), point, truth)
}

proof fn two_points_are_slack(gap: Int, drawn: Int, full: Int, point: Int, truth: Int) {
  require point > 0 and drawn <= full and (full - 1) * point < truth
  claim if full >= 100 and 97 * truth <= 100 * drawn * point <= 103 * truth {
    if (gap - drawn).abs() <= 2 { is_right(gap * point, truth) }
  }

  if full >= 100 and 97 * truth <= 100 * drawn * point and (gap - drawn).abs() <= 2 {
    prove drawn >= 97
    prove 97 * gap * point >= 95 * drawn * point
    prove 100 * gap * point <= 105 * (full - 1) * point
  }
}

table grade_for(is_number_right: Bool, is_trace_sound: Bool) -> Grade {
  true  | true  => :trusted
  true  | false => :flagged
  false | false => :misled
  false | true  => :misread
}
