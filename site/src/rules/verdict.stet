// Judges an answer, both by its number and by the trace that it was taken from.
import ./flaws { Flaw, drawn_height, flaws_of, full_height, has_too_few_samples, has_true_height }
import ./measure { Cursors, Quantity, is_close }
import ./run { is_unsteady }
import ./settings { Settings }
import ./signal { Signal }
import ./trace { Trace, runs_off_screen }

part proofs/verdict

pub table Grade | label: Str | summary: Str {
  trusted       | "Trusted"  | "The right number, from a trace that you can believe."
  flagged       | "Flagged"  | "The number is right, but this trace can't prove it."
  misled        | "Misled"   | "The number is wrong, and the trace couldn't be trusted."
  misread       | "Misread"  | "The trace was sound, but the cursors were off."
}

// Only `judge` can make a verdict, so these claims hold of any that's shown or logged.
pub type Verdict {
  pub readonly trace: Trace,
  pub readonly quantity: Quantity,
  pub readonly cursors: Cursors,
  pub readonly answer: Int,
  pub readonly truth: Int,
  pub readonly flaws: List<Flaw>,
  pub readonly grade: Grade,
}
  // The answer is what the cursors read on that trace, and the truth is its signal's.
  claim is_reading(@answer, @quantity, @trace.settings, @cursors)
  claim @truth == true_value(@quantity, @trace.source.signal)
  // The grade says two things: whether the number was right, and whether the trace was sound.
  claim (@grade is :trusted | :flagged) == is_right(@answer, @truth)
  claim (@grade is :trusted | :misread) == @flaws.is_empty()
  // A right number from a clipped or undersampled trace is flagged.
  claim if is_right(@answer, @truth) {
    if runs_off_screen(@trace) or has_too_few_samples(@trace) { @grade == :flagged }
  }
  // Nobody is told that a clipped, undersampled or rolling trace was sound, whatever their number.
  claim if runs_off_screen(@trace) or has_too_few_samples(@trace) or not @trace.is_triggered {
    @grade is :flagged | :misled
  }
  // An answer from an unsteady trace is never trusted, and its cursors aren't blamed.
  claim if is_unsteady(@trace.source, @trace.settings) { @grade is :flagged | :misled }
  // Nobody is told that their cursors were off when they were well placed.
  claim if is_well_placed(@cursors, @quantity, @trace) { @grade != :misread }

// A division is 100 points. A frequency is in millihertz, and is Cycles over the cursors' time.
spec fn is_reading(answer: Int, quantity: Quantity, settings: Settings, cursors: Cursors) -> Bool {
  points = max(cursors.a, cursors.b) - min(cursors.a, cursors.b)
  time = points * settings.time_per_division() / 100
  match quantity {
    :frequency => time > 0 and answer == settings.cycles * 1_000_000_000_000 / time
    :peak_to_peak => answer == points * (settings.sensitivity() * settings.multiplier.factor) / 100
    :width => answer == time
  }
}

// The cursors are each within 0.01 div of the top and bottom of what's drawn, or they span the real
// pulse or as many real cycles as were counted, give or take a sample.
spec fn is_well_placed(cursors: Cursors, quantity: Quantity, trace: Trace) -> Bool {
  (low, high) = (min(cursors.a, cursors.b), max(cursors.a, cursors.b))
  (signal, division) = (trace.source.signal, trace.settings.time_per_division())
  match quantity {
    :peak_to_peak => trace.heights.min() is some(bottom)
      and trace.heights.max() is some(top)
      and (low - bottom).abs() <= 1
      and (high - top).abs() <= 1
    :frequency =>
      ((high - low) * division - 100 * trace.settings.cycles * signal.period).abs() <= 4 * division
    :width => ((high - low) * division - 100 * true_value(:width, signal)).abs() <= 4 * division
  }
}

pub spec fn true_value(quantity: Quantity, signal: Signal) -> Int {
  match quantity {
    :frequency => 1_000_000_000_000 / signal.period
    :peak_to_peak => signal.extremes.highest - signal.extremes.lowest
    :width => if signal.burst is some(burst) { burst.asked.width } else { signal.detail }
  }
}

pub spec fn is_right(answer: Int, truth: Int) -> Bool { 95 * truth <= 100 * answer <= 105 * truth }

// There's no verdict while the cursors lie together, since they read nothing.
pub fn judge(trace: Trace, quantity: Quantity, cursors: Cursors) -> Verdict? {
  claim (result is none) == (cursors.a == cursors.b)
  claim if result is some(verdict) {
    verdict.trace == trace and verdict.quantity == quantity and verdict.cursors == cursors
  }

  // So all that `flaws_of` claims is true of a verdict's flaws.
  claim if result is some(verdict) { verdict.flaws == flaws_of(trace, quantity) }

  answer = try quantity.reading(trace.settings, cursors)
  truth = quantity.truth(trace.source.signal)
  found = flaws_of(trace, quantity)
  grade = grade_for(is_close(answer, truth), found.is_empty())
  proof well_placed_cursors_are_right(trace, quantity, cursors, answer)
  Verdict { trace, quantity, cursors, answer, truth, flaws: found, grade }
}

table grade_for(is_number_right: Bool, is_trace_sound: Bool) -> Grade {
  true  | true  => :trusted
  true  | false => :flagged
  false | false => :misled
  false | true  => :misread
}
