// What the cursors read, and what they should have read.
import ./settings { Settings, points_per_division, samples_per_division, screen_top, screen_width }
import ./signal { Signal, second }
import ./trace { lead_in_samples }

pub const tolerance_percent = 5

pub const points_per_sample = points_per_division / samples_per_division
pub const lead_in_width = lead_in_samples * points_per_sample

// A frequency is in millihertz, a peak to peak in microvolts, and a width in nanoseconds.
pub table Quantity | label: Str     | is_voltage: Bool {
  frequency        | "Frequency"    | false
  peak_to_peak     | "Peak to peak" | true
  width            | "Width"        | false
}

pub table Cursor | label: Str {
  a              | "A"
  b              | "B"
}

// Two places on the screen, which are heights if they measure a voltage.
pub data Cursors { a: Int, b: Int }

pub fn Cursors.place_of(self, cursor: Cursor) -> Int {
  if cursor == :a { @a } else { @b }
}

pub fn Cursors.gap(self) -> Int { (@a - @b).abs() }

pub fn Cursors.nearest_to(self, place: Int) -> Cursor {
  if (@a - place).abs() <= (@b - place).abs() { :a } else { :b }
}

// The first and last place that a cursor can be.
pub fn Quantity.reach(self) -> (Int, Int) {
  if @is_voltage { (-screen_top, screen_top) } else { (-lead_in_width, screen_width) }
}

pub fn frequency_of(time: Int, cycles: Int = 1) -> Int { cycles * 1000 * second / time }

// This is none while the cursors lie on top of each other.
pub fn Quantity.reading(self, settings: Settings, cursors: Cursors) -> Int? {
  if cursors.gap() == 0 { return none }
  match self {
    :frequency => frequency_of(settings.time_across(cursors.gap()), cycles: settings.cycles)
    :peak_to_peak => settings.volts_across(cursors.gap())
    :width => settings.time_across(cursors.gap())
  }
}

pub fn Quantity.truth(self, signal: Signal) -> Int {
  match self {
    :frequency => frequency_of(signal.period)
    :peak_to_peak => signal.extremes.swing()
    :width => signal.timed_part().width
  }
}

// An amount to the three figures that are printed.
pub fn rounded(amount: Int) -> Int {
  if amount < 1000 { return amount }

  dropped = 10.pow(amount.ilog10() - 2)
  (amount + dropped / 2).round_down(dropped)
}

pub fn is_close(answer: Int, truth: Int) -> Bool { is_within(tolerance_percent, answer, truth) }

pub fn is_within(percent: Int, value: Int, truth: Int) -> Bool {
  100 * (value - truth).abs() <= percent * truth
}
