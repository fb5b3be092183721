// Why well-placed cursors on a sound trace always read within 5% of the truth.
part of verdict

proof fn well_placed_cursors_are_right(
  trace: Trace,
  quantity: Quantity,
  cursors: Cursors,
  answer: Int,
) {
  require is_reading(answer, quantity, trace.settings, cursors)
  claim if flaws_of(trace, quantity).is_empty() and is_well_placed(cursors, quantity, trace) {
    is_right(answer, true_value(quantity, trace.source.signal))
  }

  if quantity == :peak_to_peak {
    well_placed_heights_are_right(trace, cursors, answer)
  } else {
    well_placed_times_are_right(trace, quantity, cursors, answer)
  }
}

// On a sound trace, what's timed is a division wide or more, so a sample is 4% of it at most.
proof fn well_placed_times_are_right(
  trace: Trace,
  quantity: Quantity,
  cursors: Cursors,
  answer: Int,
) {
  require quantity != :peak_to_peak and is_reading(answer, quantity, trace.settings, cursors)
  claim if flaws_of(trace, quantity).is_empty() and is_well_placed(cursors, quantity, trace) {
    is_right(answer, true_value(quantity, trace.source.signal))
  }

  spec gap = max(cursors.a, cursors.b) - min(cursors.a, cursors.b)
  spec time = gap * trace.settings.time_per_division() / 100
  prove trace.settings.time_per_division() % 100 == 0
  prove 100 * time == gap * trace.settings.time_per_division()
  near_times_give_near_frequencies(time, trace.source.signal.period, trace.settings.cycles)
}

// A time that's 4% out gives a frequency that's under 5% out, even after both are rounded.
proof fn near_times_give_near_frequencies(time: Int, period: Int, cycles: Int) {
  require 0 < period <= 1_000_000_000 and 1 <= cycles <= 20
  claim if 24 * cycles * period <= 25 * time <= 26 * cycles * period {
    is_right(cycles * 1_000_000_000_000 / time, 1_000_000_000_000 / period)
  }
}

// A point is worth a whole number of microvolts, so a height is read without rounding.
proof fn well_placed_heights_are_right(trace: Trace, cursors: Cursors, answer: Int) {
  require is_reading(answer, :peak_to_peak, trace.settings, cursors)
  claim if flaws_of(trace, :peak_to_peak).is_empty()
      and is_well_placed(cursors, :peak_to_peak, trace) {
    is_right(answer, true_value(:peak_to_peak, trace.source.signal))
  }

  spec gap = max(cursors.a, cursors.b) - min(cursors.a, cursors.b)
  spec point = trace.settings.sensitivity() * trace.source.probe.factor / 100
  prove 100 * point == trace.settings.sensitivity() * trace.source.probe.factor
  prove if flaws_of(trace, :peak_to_peak).is_empty() {
    full_height(trace) >= 100 and has_true_height(trace) and answer == gap * point
  }

  a_true_height_leaves_slack(trace, gap)
}

// On a trace that's a division tall and within 3%, a gap that's two points out is within 5%.
proof fn a_true_height_leaves_slack(trace: Trace, gap: Int) {
  spec point = trace.settings.sensitivity() * trace.source.probe.factor / 100
  spec truth = true_value(:peak_to_peak, trace.source.signal)
  claim if full_height(trace) >= 100 and has_true_height(trace) {
    if (gap - drawn_height(trace)).abs() <= 2 { is_right(gap * point, truth) }
  }

  prove 100 * point == trace.settings.sensitivity() * trace.source.probe.factor
  prove (full_height(trace) - 1) * point < truth
  prove has_true_height(trace) == (97 * truth <= 100 * drawn_height(trace) * point <= 103 * truth)
  two_points_are_slack(gap, drawn_height(trace), full_height(trace), point, truth)
}

proof fn two_points_are_slack(gap: Int, drawn: Int, full: Int, point: Int, truth: Int) {
  require point > 0 and drawn <= full and (full - 1) * point < truth
  claim if full >= 100 and 97 * truth <= 100 * drawn * point <= 103 * truth {
    if (gap - drawn).abs() <= 2 { is_right(gap * point, truth) }
  }

  // At least 97 points are drawn, so two of them fit in what the 3% leaves of the 5%.
  if full >= 100 and 97 * truth <= 100 * drawn * point and (gap - drawn).abs() <= 2 {
    prove drawn >= 97
    prove 97 * gap * point >= 95 * drawn * point
    prove 100 * gap * point <= 105 * (full - 1) * point
  }
}
