// Which setting is to blame for a flaw, and which way to turn it.
import ./controls { Control, turned }
import ./flaws { Flaw, flaws_of, holds_count, is_flat, is_in_view, undersamples }
import ./measure { Quantity }
import ./run { hops, is_unsteady, quiet_time }
import ./settings { Holdoff, Position, Settings, Slope, TimeStep, screen_top }
import ./signal { Signal }
import ./trace { Source, Trace, can_trigger, is_rare, sweep, true_delay }

pub table Remedy | control: Control | advice: Str {
  match_probe    | :multiplier      | "Set Probe to match the tag on the probe's lead."
  more_volts     | :volts           | "Turn Volts/div up until the whole wave fits."
  fewer_volts    | :volts           | "Turn Volts/div down to make the wave taller."
  move_up        | :position        | "Turn Position up until the whole wave is on the screen."
  move_down      | :position        | "Turn Position down until the whole wave is on the screen."
  block_dc       | :coupling        | "Set Coupling to AC, which takes away the steady voltage."
  raise_level    | :level           | "Turn Level up until it's well inside the signal's swing."
  lower_level    | :level           | "Turn Level down until it's well inside the signal's swing."
  start_sooner   | :level           | "Turn Level up, so that the very first rise crosses it."
  wait_longer    | :mode            | "Set Mode to Normal, so that the scope waits for a rare event."
  flip_slope     | :slope           | "Change Slope, so that the sweep starts on the first edge."
  sweep_faster   | :time            | "Turn Time/div down to look more closely."
  sweep_slower   | :time            | "Turn Time/div up to fit more in."
  more_delay     | :delay           | "Turn Delay up to look later."
  less_delay     | :delay           | "Turn Delay down to look earlier."
  more_holdoff   | :holdoff         | "Turn Holdoff up until the trace stands still."
  less_holdoff   | :holdoff         | "Turn Holdoff down until the trace stands still."
  fewer_cycles   | :cycles          | "Turn Cycles down until they all fit."
}

// A click of Level is a tenth of a division.
spec fn level_at(trace: Trace, clicks: Int) -> Int { clicks * trace.settings.sensitivity() / 10 }

spec fn is_crossed_at(trace: Trace, clicks: Int) -> Bool {
  can_trigger(trace.source, Settings { ..trace.settings, level: level_at(trace, clicks) })
}

spec fn fits_at(trace: Trace, position: Position) -> Bool {
  fits(trace.source, Settings { ..trace.settings, position })
}

spec fn is_steady_at(source: Source, settings: Settings, holdoff_ms: Holdoff) -> Bool {
  not is_unsteady(source, Settings { ..settings, holdoff_ms })
}

// Holdoff is turned toward its nearest click that steadies the trace, and down on a tie.
spec fn mends_hopping(remedy: Remedy, trace: Trace) -> Bool {
  now = trace.settings.holdoff_ms
  if (every ms in 0..=100 { not is_steady_at(trace.source, trace.settings, ms) }) {
    return remedy == if true_delay(trace.settings) > 0 { :less_delay } else { :sweep_faster }
  }

  is_up = any ms in 0..=100 {
    ms > now and is_steady_at(trace.source, trace.settings, ms) and every lower in 0..=100 {
      if lower <= now and is_steady_at(trace.source, trace.settings, lower) {
        ms - now < now - lower
      }
    }
  }

  remedy == if is_up { :more_holdoff } else { :less_holdoff }
}

// At 25 samples to a division, the signal's finest detail would get ten.
spec fn samples_well_at(trace: Trace, time_step: TimeStep) -> Bool {
  10 * Settings { ..trace.settings, time_step }.time_per_division()
    <= 25 * trace.source.signal.detail
}

spec fn brings_on_screen(remedy: Remedy, trace: Trace) -> Bool {
  now = trace.settings.position
  match remedy {
    :move_up => any position in -40..=40 { position > now and fits_at(trace, position) }
    :move_down => any position in -40..=40 { position <= now and fits_at(trace, position) }
    :block_dc => fits(trace.source, Settings { ..trace.settings, coupling: :ac })
    else => false
  }
}

pub fn remedy_for(flaw: Flaw, trace: Trace, quantity: Quantity) -> Remedy {
  claim if flaw == :undersampled { result.control == :time }
  claim if flaw == :unsteady { mends_hopping(result, trace) }
  claim if flaw == :clipped { result.control is :volts | :position | :coupling }

  // The debrief has an explanation for each of these.
  claim if flaw == :out_of_view {
    result is :more_delay | :less_delay | :flip_slope | :start_sooner | :sweep_slower
      | :fewer_cycles
  }

  // Cycles that don't fit are blamed on Time/div, unless its next click would undersample.
  claim if flaw == :out_of_view and quantity == :frequency {
    is_room = samples_well_at(trace, min(trace.settings.time_step + 1, 17))
    result == if is_room { :sweep_slower } else { :fewer_cycles }
  } else {
    result.control != :cycles
  }

  // Nobody is told to give up a count that some Time/div could show.
  claim if result == :fewer_cycles and not holds_count(trace.settings, trace.source.signal) {
    every time_step in 0..=17 {
      not samples_well_at(trace, time_step)
        or not holds_count(Settings { ..trace.settings, time_step }, trace.source.signal)
    }
  }

  // The debrief only says that the level was never crossed, or couldn't be, if that's so.
  claim if flaw == :untriggered {
    if can_trigger(trace.source, trace.settings) {
      result.control == :mode
    } else if (any clicks in -80..=80 { is_crossed_at(trace, clicks) }) {
      result.control == :level
    } else {
      result.control is :volts | :coupling
    }
  }

  // Nobody is sent to turn Level unless a click of it, that way, would be crossed.
  claim if result is :raise_level | :lower_level {
    any clicks in -80..=80 {
      is_crossed_at(trace, clicks)
        and (level_at(trace, clicks) > trace.settings.level) == (result == :raise_level)
    }
  }

  // If Position alone could bring the whole signal onto the screen, then so does the advice.
  claim if flaw == :clipped and (any position in -40..=40 { fits_at(trace, position) }) {
    brings_on_screen(result, trace)
  }

  match flaw {
    :wrong_multiplier => :match_probe
    :clipped => remedy_for_clipping(trace)
    :too_flat => if is_swamped_by_dc(trace) { :block_dc } else { :fewer_volts }
    :untriggered => remedy_for_rolling(trace)
    :unsteady => remedy_for_hopping(trace)
    :undersampled | :too_narrow | :missed_peak => :sweep_faster
    :out_of_view => remedy_for_view(trace, quantity)
  }
}

// The first thing to put right, or none if the trace is sound.
pub fn next_remedy(source: Source, settings: Settings, quantity: Quantity) -> Remedy? {
  // Between two rare events is where the scope spends most of its time.
  armed_at = quiet_time(source)

  // When Normal leaves the screen blank, Auto shows why.
  trace = sweep(source, settings, armed_at)
    else sweep(source, Settings { ..settings, mode: :auto }, armed_at)
    else panic("Auto always sweeps")
  flaws_of(trace, quantity).first().map(flaw => remedy_for(flaw, trace, quantity))
}

// The signal rides on so much steady voltage that it leaves the screen before it's tall enough.
fn is_swamped_by_dc(trace: Trace) -> Bool {
  signal = trace.source.signal
  trace.settings.coupling == :dc and signal.mean.abs() > 4 * signal.extremes.swing()
}

fn remedy_for_clipping(trace: Trace) -> Remedy {
  is_swamped = is_swamped_by_dc(trace)
  if is_swamped and fits(trace.source, Settings { ..trace.settings, coupling: :ac }) {
    return :block_dc
  }

  for position in Control.position.first..=Control.position.last {
    if fits(trace.source, Settings { ..trace.settings, position }) {
      return if position > trace.settings.position { :move_up } else { :move_down }
    }
  }

  if is_swamped { :block_dc } else { :more_volts }
}

fn fits(source: Source, settings: Settings) -> Bool {
  (bottom, top) = source.peak_heights(settings)
  -screen_top <= bottom and top <= screen_top
}

fn remedy_for_rolling(trace: Trace) -> Remedy {
  if is_crossed(trace.source, trace.settings) { return :wait_longer }
  for clicks in Control.level.first..=Control.level.last {
    invariant every tried in -80..clicks { not is_crossed_at(trace, tried) }

    moved = turned(trace.settings, :level, clicks)
    if is_crossed(trace.source, moved) {
      prove moved.level == level_at(trace, clicks) and is_crossed_at(trace, clicks)
      return if moved.level > trace.settings.level { :raise_level } else { :lower_level }
    }
  }

  // Level's clicks either step over the signal, or stop short of it.
  if is_swamped_by_dc(trace) { return :block_dc }
  if is_flat(trace) { :fewer_volts } else { :more_volts }
}

fn is_crossed(source: Source, settings: Settings) -> Bool {
  source.signal.extremes.lowest < source.threshold(settings) < source.signal.extremes.highest
}

fn remedy_for_hopping(trace: Trace) -> Remedy {
  claim mends_hopping(result, trace)

  if steady_holdoff(trace.source, trace.settings) is some(better) {
    return if better > trace.settings.holdoff_ms { :more_holdoff } else { :less_holdoff }
  }

  // The sweep ends so late that Holdoff can't put off the next one for long enough.
  if trace.settings.delay_time() > 0 { :less_delay } else { :sweep_faster }
}

fn steady_holdoff(source: Source, settings: Settings) -> Int? {
  claim if result is some(best) { 0 <= best <= 100 and is_steady_at(source, settings, best) }
  claim every ms in 0..=100 {
    if is_steady_at(source, settings, ms) {
      result is some(best)
        and ((best - settings.holdoff_ms).abs(), best) <= ((ms - settings.holdoff_ms).abs(), ms)
    }
  }

  nearest_working_click(
    Control.holdoff.first,
    Control.holdoff.last,
    1,
    settings.holdoff_ms,
    holdoff_ms => not hops(source, Settings { ..settings, holdoff_ms }),
  )
}

// A sweep misses something either because it starts too late, or because it ends too soon.
fn remedy_for_view(trace: Trace, quantity: Quantity) -> Remedy {
  if quantity == :frequency { return remedy_for_cycles(trace) }
  if may_blame_delay(trace) and delay_with_view(trace, quantity) is some(better) {
    return if better > trace.settings.delay_time() { :more_delay } else { :less_delay }
  }

  if other_slope_has_view(trace, quantity) { return :flip_slope }
  if quantity == :peak_to_peak and is_triggered_after_kick(trace) { return :start_sooner }
  :sweep_slower
}

// Until Delay is turned, a signal that can be measured without it has another control to blame.
fn may_blame_delay(trace: Trace) -> Bool {
  trace.settings.delay_time() != 0 or can_need_delay(trace.source.signal)
}

// A burst only stands still on its first pulse, and the one that's asked for may come long after.
fn can_need_delay(signal: Signal) -> Bool { signal.burst is not none }

fn other_slope_has_view(trace: Trace, quantity: Quantity) -> Bool {
  slope: Slope = if trace.settings.slope == :rising { :falling } else { :rising }
  flipped = Settings { ..trace.settings, slope, mode: :normal }
  sweep(trace.source, flipped, quiet_time(trace.source)) is some(other)
    and is_in_view(other, quantity)
}

// A rare signal rests until it kicks, and a level at or below that rest isn't crossed until the
// first peak is over.
fn is_triggered_after_kick(trace: Trace) -> Bool {
  signal = trace.source.signal
  is_rare(signal) and trace.source.threshold(trace.settings) <= signal.voltage_at(0)
}

// Cycles can be counted from anywhere, so it doesn't matter when the sweep starts. But some counts
// suit no Time/div, and the advice for an undersampled trace would turn that knob straight back.
fn remedy_for_cycles(trace: Trace) -> Remedy {
  slower = turned(trace.settings, :time, trace.settings.time_step + 1)
  if undersamples(slower, trace.source.signal) { :fewer_cycles } else { :sweep_slower }
}

// The time at the nearest click of Delay that would bring what's measured into view. A click that
// no Holdoff could steady doesn't count, or the advice for that would turn Delay straight back.
fn delay_with_view(trace: Trace, quantity: Quantity) -> Int? {
  (now, click) = (trace.settings.delay_time(), trace.settings.delay_per_click())
  clicks = try nearest_working_click(Control.delay.first, Control.delay.last, click, now, tried => {
    delayed = turned(trace.settings, :delay, tried)
    is_in_view(trace, quantity, later_by: delayed.delay_time() - now)
      and steady_holdoff(trace.source, delayed) is not none
  })

  clicks * click
}

// Of a knob's clicks that work, the one that's nearest to `now`, or the lower on a tie.
fn nearest_working_click(
  first: Int,
  last: Int,
  click: Int,
  now: Int,
  works: fn(Int) -> Bool,
) -> Int? {
  claim if result is some(best) { first <= best <= last and works(best) }
  claim every other in first..=last {
    if works(other) {
      result is some(best)
        and ((best * click - now).abs(), best) <= ((other * click - now).abs(), other)
    }
  }

  clicks = List.filled_by(last - first + 1, i => first + i)
  spec in_order = clicks
  nearest_first = clicks.sorted_by(it => ((it * click - now).abs(), it))
  prove every it in first..=last { nearest_first.has(it) } by {
    prove in_order[it - first] == it
    prove in_order.has(it)
  }

  for at, it in nearest_first {
    invariant every tried in 0..at { not works(nearest_first[tried]) }

    if works(it) { return it }
  }

  none
}
