// Judges an answer, both by its number and by the trace that it was taken from.
import ./flaws { Flaw, flaws_of }
import ./measure { Cursors, Quantity }
import ./trace { Trace, runs_off_screen }

pub const tolerance_percent = 5

pub table Grade | label: Str | summary: Str {
  trusted       | "Trusted"  | "The right number, from a trace that you can believe."
  flagged       | "Flagged"  | "The number is right, but this trace can't prove it."
  misled        | "Misled"   | "The number is wrong, and the trace couldn't be trusted."
  misread       | "Misread"  | "The trace was sound, but the cursors were off."
}

pub type Verdict {
  pub readonly trace: Trace,
  pub readonly quantity: Quantity,
  pub readonly cursors: Cursors,
  pub readonly answer: Int,
  pub readonly truth: Int,
  pub readonly flaws: List<Flaw>,
  pub readonly grade: Grade,
}

// At 25 samples to a division, the signal's finest detail gets fewer than ten.
spec fn is_undersampled(trace: Trace) -> Bool {
  25 * trace.source.signal.detail < 10 * trace.settings.time_per_division()
}

spec fn is_right(verdict: Verdict) -> Bool {
  95 * verdict.truth <= 100 * verdict.answer <= 105 * verdict.truth
}

// There's no verdict while the cursors lie together, since they read nothing.
pub fn judge(trace: Trace, quantity: Quantity, cursors: Cursors) -> Verdict? {
  claim (result is none) == (cursors.a == cursors.b)
  claim if result is some(verdict) {
    verdict.trace == trace
      and verdict.flaws.has(:clipped) == runs_off_screen(trace)
      and verdict.flaws.has(:undersampled) == is_undersampled(trace)
  }

  // A right number from a clipped or undersampled trace is flagged.
  claim if result is some(verdict) and is_right(verdict) {
    if runs_off_screen(trace) or is_undersampled(trace) { verdict.grade == :flagged }
  }

  claim if result is some(verdict) {
    (verdict.grade == :trusted) == (is_right(verdict) and verdict.flaws.is_empty())
  }

  // Nobody is told to trust a trace that rolls, a false slow wave, or a mislabeled voltage.
  claim if result is some(verdict) and verdict.grade == :trusted {
    trace.is_triggered
      and 2 * trace.settings.sample_interval() < trace.source.signal.period
      and (quantity != :peak_to_peak or trace.settings.multiplier == trace.source.probe)
  }

  answer = try quantity.reading(trace.settings, cursors)
  truth = quantity.truth(trace.source.signal)
  found = flaws_of(trace, quantity)
  grade = grade_for(is_close(answer, truth), found.is_empty())
  Verdict { trace, quantity, cursors, answer, truth, flaws: found, grade }
}

pub fn is_close(answer: Int, truth: Int) -> Bool {
  100 * (answer - truth).abs() <= tolerance_percent * truth
}

table grade_for(is_number_right: Bool, is_trace_sound: Bool) -> Grade {
  true  | true  => :trusted
  true  | false => :flagged
  false | false => :misled
  false | true  => :misread
}
