import random
import ./controls { click_of }
import ./jobs { Job }
import ./reading { read_carefully }
import ./run { bright_sweep }
import ./settings { Cycles, Slope, scales }
import ./signal { microsecond, millisecond, millivolt, volt }
import ./trace { swept }

fn follow(remedy: Remedy, source: Source, edit settings: Settings) {
  match remedy {
    :match_probe => settings.multiplier = source.probe
    :more_volts => settings = turned(settings, :volts, settings.volts_step + 1)
    :fewer_volts => settings = turned(settings, :volts, settings.volts_step - 1)
    :move_up => settings = turned(settings, :position, settings.position + 1)
    :move_down => settings = turned(settings, :position, settings.position - 1)
    :block_dc => settings.coupling = :ac
    :raise_level | :start_sooner =>
      settings = turned(settings, :level, click_of(:level, settings) + 1)
    :lower_level => settings = turned(settings, :level, click_of(:level, settings) - 1)
    :wait_longer => settings.mode = :normal
    :flip_slope => settings.slope = if settings.slope == :rising { :falling } else { :rising }
    :sweep_faster => settings = turned(settings, :time, settings.time_step - 1)
    :sweep_slower => settings = turned(settings, :time, settings.time_step + 1)
    :more_delay => settings = turned(settings, :delay, click_of(:delay, settings) + 1)
    :less_delay => settings = turned(settings, :delay, click_of(:delay, settings) - 1)
    :more_holdoff => settings = turned(settings, :holdoff, settings.holdoff_ms + 1)
    :less_holdoff => settings = turned(settings, :holdoff, settings.holdoff_ms - 1)
    :fewer_cycles => settings = turned(settings, :cycles, settings.cycles - 1)
  }
}

fn moved_controls(from: Settings, to: Settings) -> List<Control> {
  Control.all.filter(control => match control {
    :volts => from.volts_step != to.volts_step
    :position => from.position != to.position
    :coupling => from.coupling != to.coupling
    :multiplier => from.multiplier != to.multiplier
    :time => from.time_step != to.time_step
    :delay => from.delay != to.delay
    :level => from.level != to.level
    :holdoff => from.holdoff_ms != to.holdoff_ms
    :slope => from.slope != to.slope
    :mode => from.mode != to.mode
    :cycles => from.cycles != to.cycles
  })
}

// The level is set through its knob, since that's the only way in which a person can set it.
data Muddle { job: Job, seed: u32, settings: Settings, level_clicks: i8 }

// Follows the advice a click at a time, until there's none left.
fn put_right(muddle: Muddle) -> Trace {
  source = muddle.job.source(muddle.seed)
  var settings = copy muddle.settings
  settings = turned(settings, :level, muddle.level_clicks)

  // Delay alone has 220 clicks.
  for _ in 0..800 {
    remedy = next_remedy(source, settings, muddle.job.quantity)
      else return swept(source, settings, source.signal.period / 2)
    before = copy settings
    follow(remedy, source, edit settings)
    expect moved_controls(before, settings) == [remedy.control]
  }

  panic("the advice goes round in circles")
}

// Where the advice leads from a job's first screen.
pub fn sound_trace(job: Job, seed: u32) -> Trace {
  first = job.first_settings()
  put_right(Muddle { job, seed, settings: first, level_clicks: i8(click_of(:level, first)) })
}

test "from any settings, the advice leads to a trace that gives the right answer" (muddle: Muddle) {
  set_time_limit(120s)
  (trace, quantity) = (put_right(muddle), muddle.job.quantity)
  expect flaws_of(trace, quantity) == []
  expect read_carefully(trace, quantity).grade == :trusted

  // The hint looks at one moment, but the answer can be handed in at any other.
  for elapsed_ms in [0, 1, muddle.seed] {
    later = bright_sweep(trace.source, trace.settings, elapsed_ms) else panic("it's blank")
    expect flaws_of(later, quantity) == []
  }
}

// Generated settings lean toward the knobs' ends, and the advice for Delay could loop anywhere.
test "from any Delay and Holdoff, the advice leads to a sound trace" (seed: u32) {
  set_time_limit(120s)
  var rng = random.new(seed)
  job = Job.all[rng.below(Job.all.size)]
  var settings = sound_trace(job, seed).settings
  level_clicks = i8(click_of(:level, settings) + rng.between(-25, 25) * rng.below(2))
  settings = turned(settings, :time, settings.time_step + rng.between(-4, 6))
  settings = turned(settings, :delay, rng.between(-20, 200) / rng.between(1, 3))
  settings = turned(settings, :time, settings.time_step + rng.between(-3, 1))
  settings = turned(settings, :holdoff, rng.between(0, 100) * rng.below(2))
  settings.slope = Slope.all[rng.below(2)]
  mended = put_right(Muddle { job, seed, settings, level_clicks })
  expect read_carefully(mended, job.quantity).grade == :trusted
}

// Random settings seldom miss a peak, and a faster sweep mustn't then be sent back as too short.
test "from a ripple that misses a peak, the advice leads to a sound trace" (seed: u32) {
  set_time_limit(120s)
  source = Job.supply.source(seed)
  for (tall, long) in [(20, 10), (20, 20), (50, 5), (50, 10), (50, 20), (100, 5), (100, 10)] {
    for slope in Slope.all {
      var settings = Settings {
        ..scales(tall * millivolt, long * millisecond),
        coupling: :ac,
        slope,
      }

      for clicks in -6..=6 {
        settings = turned(settings, :level, clicks)
        if not flaws_of(swept(source, settings), :peak_to_peak).has(:missed_peak) { continue }
        mended = put_right(Muddle { job: :supply, seed, settings, level_clicks: i8(clicks) })
        expect read_carefully(mended, :peak_to_peak).grade == :trusted
      }
    }
  }
}

// A sweep that's a little short of a peak is a little short in height too. If that made it miss a
// peak, the advice for that and for Out of view would turn Time/div down and up for ever.
test "from a sweep that ends near a peak, the advice leads to a sound trace" (seed: u32) {
  set_time_limit(120s)
  job = each(Job.pedal, Job.motor, Job.supply, Job.relay)
  sound = sound_trace(job, seed)
  (source, whole) = (sound.source, sound.source.signal.extremes)
  for faster_by in 0..=3 {
    for slope in Slope.all {
      for clicks in -40..=40 {
        var settings = Settings { ..sound.settings, slope, mode: :normal }
        settings = turned(settings, :time, settings.time_step - faster_by)
        settings = turned(settings, :level, clicks)
        trace = sweep(source, settings, quiet_time(source)) else continue
        seen = source.signal.extremes_between(trace.time_of(0), trace.time_of(260))
        if seen == whole or 100 * seen.swing() < 97 * whole.swing() { continue }
        mended = put_right(Muddle { job, seed, settings, level_clicks: i8(clicks) })
        expect read_carefully(mended, :peak_to_peak).grade == :trusted
      }
    }
  }
}

// Follows only what's advised for this flaw, a click at a time, and says whether it goes away.
fn is_cured(flaw: Flaw, first: Trace, quantity: Quantity) -> Bool {
  var settings = copy first.settings
  for _ in 0..400 {
    trace = swept(first.source, settings, first.armed_at)
    if not flaws_of(trace, quantity).has(flaw) { return true }
    follow(remedy_for(flaw, trace, quantity), first.source, edit settings)
  }

  false
}

// A hint is only about the first flaw, but the debrief gives advice on them all.
test "the advice for any flaw cures it, whatever else is wrong" (muddle: Muddle) {
  set_time_limit(120s)
  (source, quantity) = (muddle.job.source(muddle.seed), muddle.job.quantity)
  var settings = copy muddle.settings
  settings = turned(settings, :level, muddle.level_clicks)

  // Nothing can be handed in from a blank screen.
  trace = sweep(source, settings, source.signal.period / 2) else return
  expect flaws_of(trace, quantity).filter(flaw => not is_cured(flaw, trace, quantity)) == []
}

test "the advice for a job's first screen names the setting that was left wrong" (seed: u32) {
  advice =
    Job.all.filter_map(job => next_remedy(job.source(seed), job.first_settings(), job.quantity))
  expect advice == [
    :lower_level, :more_volts, :match_probe, :sweep_faster, :flip_slope, :block_dc, :raise_level,
    :match_probe, :more_holdoff, :more_holdoff,
  ]
}

test "clipping is blamed on Position when the wave would fit" {
  settings = scales(volt, 500 * microsecond)
  tone = Job.tone.source(1)
  expect next_remedy(tone, Settings { ..settings, position: 30 }, :frequency) == :move_down
  expect next_remedy(tone, Settings { ..settings, position: -30 }, :frequency) == :move_up
}

test "a supply that's off the top of the screen is blamed on Coupling" {
  settings = scales(20 * millivolt, 5 * millisecond)
  expect next_remedy(Job.supply.source(1), settings, :peak_to_peak) == :block_dc
}

test "a glitch that Auto gives up on is blamed on Mode" {
  settings = Settings { ..Job.reset.first_settings(), level: 200 * millivolt }
  expect next_remedy(Job.reset.source(1), settings, :width) == :wait_longer
}

test "a ripple that no click of Level can reach isn't blamed on Level" {
  // At 5 V a division the clicks step over it, and at 20 mV they stop far short of it.
  settings = scales(each(5 * volt, 20 * millivolt), 5 * millisecond)
  trace = swept(Job.supply.source(7), settings)
  expect remedy_for(:untriggered, trace, :peak_to_peak) == :block_dc
}

test "a supply that AC coupling would leave clipped is blamed on Position" {
  trace = swept(Job.supply.source(7), Settings { ..Job.supply.first_settings(), position: 40 })
  expect remedy_for(:clipped, trace, :peak_to_peak) == :move_down
}

// The servo's pulse is 1.68 ms wide, and comes every 20 ms. This is triggered as it ends.
fn servo_advice(time_per_division: Int, delay_clicks: Int) -> Remedy? {
  var settings = Settings {
    ..scales(2 * volt, time_per_division),
    level: 2 * volt,
    slope: :falling,
  }

  settings = turned(settings, :delay, delay_clicks)
  next_remedy(Job.servo.source(7), settings, :width)
}

test servo_advice {
  500 * microsecond, 0   => some(:flip_slope)
  500 * microsecond, -1  => some(:less_delay)
  500 * microsecond, -10 => none
  // The nearest clicks that show a pulse are -6 and 60.
  500 * microsecond, 27  => some(:less_delay)
  500 * microsecond, 28  => some(:more_delay)
  100 * microsecond, -10 => some(:sweep_slower)
}

// The first pulse is next in view at about 82 ms, but from 80 ms on, a sweep ends inside a burst.
test "the advice doesn't lead to a Delay that no Holdoff can steady" {
  settings = Settings {
    ..Job.remote.first_settings(),
    time_step: 12,
    delay: :after(each(63_500_001, 70 * millisecond)),
  }

  expect next_remedy(Job.remote.source(0), settings, :width) == :less_delay
  mended = put_right(Muddle { job: :remote, seed: 0, settings, level_clicks: 13 })
  expect mended.settings.delay_time() == 45 * millisecond
}

// The tone's cycle lasts 1.161 ms, which is undersampled at 5 ms a division.
fn tone_advice(time_per_division: Int, cycles: Cycles) -> Remedy? {
  settings = Settings { ..scales(volt, time_per_division), cycles }
  next_remedy(Job.tone.source(7), settings, :frequency)
}

test tone_advice {
  500 * microsecond, 4 => none
  500 * microsecond, 5 => some(:sweep_slower)
  millisecond, 18      => some(:sweep_slower)
  2 * millisecond, 17  => none
  2 * millisecond, 18  => some(:fewer_cycles)
  5 * millisecond, 18  => some(:sweep_faster)
}

test "from any count and Time/div, the advice ends, and keeps a count that can be used" (
  seed: u32,
) {
  set_time_limit(120s)
  job = each(Job.tone, Job.sonar)
  sound = sound_trace(job, seed)
  period = sound.source.signal.period
  speeds = List.filled_by(18, time_step => Settings { ..sound.settings, time_step })
  for cycles in 1..=20 {
    can_be_used = speeds.map(it => it.time_per_division()).any(division => {
      division <= cycles * period <= 104 * division / 10 and 25 * period >= 10 * division
    })

    for speed in speeds {
      settings = Settings { ..speed, cycles }
      mended =
        put_right(Muddle { job, seed, settings, level_clicks: i8(click_of(:level, settings)) })
      expect (mended.settings.cycles == cycles) == can_be_used
      expect read_carefully(mended, :frequency).grade == :trusted
    }
  }
}
