// One sweep of the scope, from the probe's tip to the screen.
import ./settings { Probe, Settings, points_per_division, samples_per_division, screen_top }
import ./signal { Signal, millisecond }
import ./trigger

// A few samples from just before the grid are kept, so that a crossing at its edge can be seen.
pub const lead_in_samples = 10
pub const sample_count = lead_in_samples + 10 * samples_per_division + 1

// In Auto, the scope waits this long for a crossing, and then sweeps without one.
pub const auto_timeout = 50 * millisecond

// Auto can give up before a rare signal comes round again.
pub fn is_rare(signal: Signal) -> Bool { signal.period > auto_timeout }

// A signal, and the probe that's really clipped to it.
pub data Source { signal: Signal, probe: Probe }

// The steady voltage that AC coupling keeps out of the scope.
pub fn Source.blocked_voltage(self, settings: Settings) -> Int {
  if settings.coupling == :ac { @signal.mean } else { 0 }
}

// The trigger's level, as a voltage at the probe's tip.
pub fn Source.threshold(self, settings: Settings) -> Int {
  settings.level * @probe.factor + @blocked_voltage(settings)
}

// Where a voltage at the tip would be drawn if the screen had no edges, to the nearest point.
pub fn Source.height_of(self, settings: Settings, voltage: Int) -> Int {
  per_division = settings.sensitivity() * @probe.factor
  passed = voltage - @blocked_voltage(settings)
  above_ground = (passed * points_per_division + per_division / 2).floor_div(per_division)
  settings.ground_height() + above_ground
}

// Where the signal's bottom and top would be drawn if the screen had no edges.
pub fn Source.peak_heights(self, settings: Settings) -> (Int, Int) {
  (@height_of(settings, @signal.extremes.lowest), @height_of(settings, @signal.extremes.highest))
}

fn sample_time(settings: Settings, start: Int, index: Int) -> Int {
  start + settings.delay_time() + (index - lead_in_samples) * settings.sample_interval()
}

fn Source.sample(self, settings: Settings, start: Int, index: Int) -> Int {
  @height_of(settings, @signal.voltage_at(sample_time(settings, start, index)))
}

// What a sample has to be, written apart from the code above so that a slip there is caught. The
// probe divides the voltage, AC coupling takes away its mean, and the knobs scale and shift it.
spec fn true_height(source: Source, settings: Settings, start: Int, index: Int) -> Int {
  time = start + true_delay(settings) + (index - 10) * (settings.time_per_division() / 25)
  at_tip = source.signal.voltage_at(time.floor_mod(source.signal.period))
  coupled = if settings.coupling == :dc { at_tip } else { at_tip - source.signal.mean }
  division = source.probe.factor * settings.sensitivity()
  10 * settings.position + (100 * coupled + division / 2).floor_div(division)
}

// A click of Delay is half a division.
pub spec fn true_delay(settings: Settings) -> Int {
  match settings.delay {
    :before(clicks) => -(clicks * (settings.time_per_division() / 2))
    :after(time) => time
  }
}

pub spec fn true_level(source: Source, settings: Settings) -> Int {
  at_tip = source.probe.factor * settings.level
  if settings.coupling == :dc { at_tip } else { at_tip + source.signal.mean }
}

// The signal goes to both sides of the trigger's level.
pub spec fn can_trigger(source: Source, settings: Settings) -> Bool {
  trigger.is_inside_swing(source.signal, true_level(source, settings))
}

// The signal doesn't cross the level in the chosen direction for this long after `armed_at`.
spec fn is_quiet(source: Source, settings: Settings, armed_at: Int, duration: Int) -> Bool {
  level = true_level(source, settings)
  trigger.never_crosses(source.signal, level, settings.slope, armed_at, armed_at + duration)
}

// A trace carries the source and the settings that it was made from, and only `sweep` can make one.
pub type Trace {
  pub readonly source: Source,
  pub readonly settings: Settings,
  pub readonly armed_at: Int,
  // Delay counts from here, which is the trigger if there was one.
  pub readonly start: Int,
  pub readonly is_triggered: Bool,
  pub readonly heights: List<Int>,
}
  // Each point is the real signal through the settings, and is cut off at the screen's edges.
  claim @heights.size == sample_count
  claim every i in 0..@heights.size {
    @heights[i] == true_height(@source, @settings, @start, i).clamp(-400, 400)
  }
  // A triggered sweep starts at a crossing in the chosen direction.
  claim if @is_triggered {
    @start > @armed_at
      and trigger.crosses(@source.signal, true_level(@source, @settings), @settings.slope, @start)
  }
  // That's the first one since the scope was armed, and Auto waits 50 ms for it at most.
  claim if @is_triggered {
    is_quiet(@source, @settings, @armed_at, @start - @armed_at - 1)
      and (@settings.mode == :normal or @start - @armed_at <= 50_000_000)
  }
  // Any other sweep starts when the scope was armed, and Auto waited all that time in vain.
  claim if not @is_triggered {
    @start == @armed_at
      and @settings.mode == :auto
      and is_quiet(@source, @settings, @armed_at, 50_000_000)
  }
  // So a trace never rolls if its level is crossed, unless the signal is a rare one.
  claim if can_trigger(@source, @settings) and @source.signal.period <= 50_000_000 { @is_triggered }

// The first sweep after the scope is armed. It's none if Normal would wait for ever.
pub fn sweep(source: Source, settings: Settings, armed_at: Int) -> Trace? {
  claim if result is some(trace) { trace.source == source and trace.settings == settings }
  claim if result is some(trace) { trace.armed_at == armed_at }
  claim if settings.mode == :auto { result is not none }
  claim if settings.mode == :normal { (result is not none) == can_trigger(source, settings) }
  claim if settings.mode == :normal and result is some(trace) { trace.is_triggered }

  crossing = awaited_crossing(source, settings, armed_at)
  if crossing is none and settings.mode == :normal { return none }

  start = crossing else armed_at
  heights = List.filled_by(sample_count, i => {
    source.sample(settings, start, i).clamp(-screen_top, screen_top)
  })

  Trace { source, settings, armed_at, start, is_triggered: crossing is not none, heights }
}

fn awaited_crossing(source: Source, settings: Settings, armed_at: Int) -> Int? {
  level = source.threshold(settings)
  time = try trigger.next_crossing(source.signal, level, settings.slope, armed_at)
  if settings.mode == :auto and time - armed_at > auto_timeout { none } else { time }
}

pub fn Trace.time_of(self, index: Int) -> Int { sample_time(@settings, @start, index) }

// The times of the first sample, which is in the dim strip, and of the last.
pub fn Trace.time_span(self) -> (Int, Int) { (@time_of(0), @time_of(sample_count - 1)) }

// Where a sample would be if the screen had no edges.
fn Trace.unclipped_height(self, index: Int) -> Int {
  claim result == true_height(@source, @settings, @start, index)

  @source.sample(@settings, @start, index)
}

pub spec fn is_between_peaks(trace: Trace, height: Int) -> Bool {
  extremes = trace.source.signal.extremes
  trace.source.height_of(trace.settings, extremes.lowest).clamp(-400, 400) <= height
    and height <= trace.source.height_of(trace.settings, extremes.highest).clamp(-400, 400)
}

// No sample is drawn beyond the place where the signal's own top or bottom would be.
pub proof fn stays_between_peaks(trace: Trace, index: Int) {
  require 0 <= index < trace.heights.size
  claim is_between_peaks(trace, trace.heights[index])

  signal = trace.source.signal
  time = trace.start
    + true_delay(trace.settings)
    + (index - 10) * (trace.settings.time_per_division() / 25)
  voltage = signal.voltage_at(time.floor_mod(signal.period))
  prove true_height(trace.source, trace.settings, trace.start, index)
    == trace.source.height_of(trace.settings, voltage)
  more_is_higher(trace.source, trace.settings, signal.extremes.lowest, voltage)
  more_is_higher(trace.source, trace.settings, voltage, signal.extremes.highest)
}

proof fn more_is_higher(source: Source, settings: Settings, less: Int, more: Int) {
  require -1_000_000_000 <= less <= more <= 1_000_000_000
  claim source.height_of(settings, less) <= source.height_of(settings, more)
}

// Some sample belongs more than four divisions from the middle of the screen.
pub spec fn runs_off_screen(trace: Trace) -> Bool {
  any i in 0..trace.heights.size {
    not (-400 <= true_height(trace.source, trace.settings, trace.start, i) <= 400)
  }
}

pub fn Trace.is_clipped(self) -> Bool {
  claim result == runs_off_screen(self)

  for i in 0..sample_count {
    if @unclipped_height(i).abs() > screen_top { return true }
  }

  false
}

// When the scope is armed for the frame that's drawn this long after it was switched on. Any moment
// would do, but on a quick signal, unrelated moments would make a free sweep flicker. These fall a
// little further round the cycle each time, so that it rolls.
pub fn arming_time(signal: Signal, elapsed_ms: Int) -> Int {
  now = elapsed_ms * millisecond
  if is_rare(signal) { return now }

  roll_ms = 1100
  now.round_down(signal.period) + signal.period * elapsed_ms.floor_mod(roll_ms) / roll_ms
}
