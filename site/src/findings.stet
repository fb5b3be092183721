// Puts a verdict into words.
import ./rules/controls { setting_of }
import ./rules/flaws { Flaw, drawn_height, fewest_samples, full_height, timed_length }
import ./rules/measure { Quantity, frequency_of, is_close, tolerance_percent }
import ./rules/remedies { Remedy, remedy_for }
import ./rules/run { triggers_of }
import ./rules/settings { Settings, points_per_division, screen_top, screen_width }
import ./rules/trace { Trace, auto_timeout }
import ./rules/verdict { Verdict }
import ./rules/units { divisions, hertz, marking, seconds, volts }

pub data Finding { key flaw: Flaw, remedy: Remedy, setting: Text, explanation: Text }

pub fn findings_of(verdict: Verdict) -> List<Finding> {
  verdict.flaws.map(flaw => {
    remedy = remedy_for(flaw, verdict.trace, verdict.quantity)
    setting = "{remedy.control.label} at {setting_of(remedy.control, verdict.trace.settings)}"
    Finding {
      flaw,
      remedy,
      setting,
      explanation: explain(flaw, remedy, verdict.trace, verdict.quantity),
    }
  })
}

fn explain(flaw: Flaw, remedy: Remedy, trace: Trace, quantity: Quantity) -> Text {
  match flaw {
    :wrong_multiplier => explain_multiplier(trace)
    :clipped => "The signal ran {divisions(overshoot(trace))} past the edge of the screen, and was cut off flat."
    :too_flat =>
      "The signal stood only {divisions(full_height(trace))} tall, which is too little to read."
    :untriggered if remedy == :wait_longer => "Auto waits {marking(seconds(auto_timeout))} for a crossing, but they come {seconds(trace.source.signal.period)} apart."
    :untriggered if remedy.control == :level =>
      "The signal never crossed that level, so each sweep started somewhere different."
    :untriggered =>
      "No click of Level lay inside the signal's swing, so each sweep started somewhere different."
    :unsteady => explain_hopping(remedy, trace)
    :undersampled => explain_sampling(trace)
    :too_narrow => {
      width =
        timed_length(trace, quantity) * points_per_division / trace.settings.time_per_division()
      "What you had to time was only {divisions(width)} wide, which is too little to read."
    }
    :out_of_view => explain_view(remedy, trace.settings)
    :missed_peak => "A peak fell between two samples, so the trace stood {divisions(drawn_height(trace))} tall, and not {divisions(full_height(trace))}."
  }
}

fn explain_hopping(remedy: Remedy, trace: Trace) -> Text {
  count = triggers_of(trace.source, trace.settings).size
  hopeless = if remedy.control == :holdoff {
    ""
  } else {
    ", and ended too late for Holdoff to help"
  }

  "The sweeps were triggered at {count} different points of the signal{hopeless}."
}

fn explain_view(remedy: Remedy, settings: Settings) -> Text {
  length = marking(seconds(settings.time_across(screen_width)))
  match remedy {
    :more_delay => "The sweep ended too soon to show all that you had to measure."
    :sweep_slower if settings.delay_time() != 0 =>
      "The sweep lasted only {length}, and no click of Delay would show it all."
    :sweep_slower => "The sweep lasted only {length}, and ended too soon to show it all."
    :fewer_cycles => "The sweep lasted only {length}, too short for that many cycles, and a slower one would be undersampled."
    :less_delay | :flip_slope | :start_sooner =>
      "The sweep started too late to show all that you had to measure."
    else => panic("`remedy_for` gives no other remedy for Out of view")
  }
}

fn explain_multiplier(trace: Trace) -> Text {
  (real, told) = (trace.source.probe, trace.settings.multiplier)
  ratio = max(real.factor, told.factor) / min(real.factor, told.factor)
  way = if told.factor < real.factor { "small" } else { "large" }
  "The probe is really a {real.label}, so every voltage read {ratio} times too {way}."
}

fn overshoot(trace: Trace) -> Int {
  (bottom, top) = trace.source.peak_heights(trace.settings)
  max(top, -bottom) - screen_top
}

fn explain_sampling(trace: Trace) -> Text {
  signal = trace.source.signal
  interval = trace.settings.sample_interval()
  if signal.period < 2 * interval {
    return "Sampling at {marking(hertz(frequency_of(interval)))} can't follow a wave of "
      + "{hertz(frequency_of(signal.period))}, so the samples joined up into a false, slower one."
  }

  // A near miss mustn't be rounded up into the interval that was used.
  longest = seconds(signal.detail / fewest_samples)
  needed = if longest == seconds(interval) { "them a little closer" } else { "one every {longest}" }
  "Samples came {marking(seconds(interval))} apart, but detail that lasts "
    + "{seconds(signal.detail)} needs {needed}."
}

pub fn error_of(verdict: Verdict) -> Text {
  percent = (100.0 * F64((verdict.answer - verdict.truth).abs()) / F64(verdict.truth)).to_fixed(1)
  if percent == "0.0" { return "Spot on." }
  way = if verdict.answer < verdict.truth { "low" } else { "high" }

  // A near miss mustn't be rounded down into what's allowed.
  is_near_miss = percent == "{tolerance_percent}.0" and not is_close(verdict.answer, verdict.truth)
  "That's {if is_near_miss { "just over " } else { "" }}{percent}% {way}, and {tolerance_percent}% is allowed."
}

// For a sound trace, this says how far apart the cursors belonged.
pub fn explain_cursors(verdict: Verdict) -> Text {
  gap = verdict.cursors.gap()
  if verdict.quantity == :frequency {
    counted = verdict.trace.settings.cycles
    spanned = F64(counted * verdict.truth) / F64(verdict.answer)
    against = if counted == 1 { "should span just one" } else { "Cycles was {counted}" }
    return "Your cursors were {spanned.to_fixed(2)} cycles apart, and {against}."
  }

  "Your cursors were {divisions(gap)} apart, and should span {divisions(gap * verdict.truth / verdict.answer)}."
}
