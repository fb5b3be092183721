// A student who reads a sound trace carefully must never be told that her cursors were off.
import ./controls { turned }
import ./flaws { flaws_of }
import ./jobs { Job }
import ./measure { Cursors, Quantity }
import ./settings { Settings, Slope, last_time_step, last_volts_step, scales }
import ./shapes
import ./signal { millisecond, millivolt, volt }
import ./trace { Source, Trace, sweep, swept }
import ./verdict { Verdict, judge }

// Hands in what a careful person would, going only by what's drawn.
pub fn read_carefully(trace: Trace, quantity: Quantity) -> Verdict {
  cursors = careful_cursors(
    trace.heights,
    quantity,
    from: search_from(trace),
    cycles: trace.settings.cycles,
  )
  judge(trace, quantity, cursors) else panic("the trace is flat")
}

// She finds a burst's asked pulse by the time from the trigger, and looks on from the gap before
// it.
pub fn search_from(trace: Trace) -> Int {
  signal = trace.source.signal
  asked = signal.burst?.asked else return -40
  start = (trace.time_of(0) - asked.start).round_up(signal.period) + asked.start
  100 * (start - signal.detail / 2 - trace.time_of(10)) / trace.settings.time_per_division()
}

pub fn careful_cursors(
  heights: [Int],
  quantity: Quantity,
  from: Int = -40,
  cycles: Int = 1,
) -> Cursors {
  (low, high) = (heights.min() else 0, heights.max() else 0)
  match quantity {
    :peak_to_peak => Cursors { a: low, b: high }
    :width => {
      var edges = places_at(heights, F64(low + high) / 2.0).filter(place => place >= from)

      // An edge that's just halfway as the sweep ends can still be seen.
      if (2 * heights[heights.size - 1] - low - high).abs() <= 2 { edges.push(1000) }
      Cursors { a: edges[0], b: edges[1] }
    }
    :frequency => {
      // The wave is steepest near its middle, but cycles that only just fit repeat few heights.
      levels = List.filled_by(high - low, i => low + i).sorted_by(it => (2 * it - low - high).abs())
      for level in levels {
        places = places_at(heights, F64(level) + 0.5)
        if places.get(2 * cycles) is some(b) { return Cursors { a: places[0], b } }
      }

      // No height is repeated, so the cycles just fill the screen. If there are several, they may
      // run from peak to peak, where ten samples a cycle can miss a fortieth of the height.
      ends = [heights[0], heights[heights.size - 1]]
      is_at_peak = [low, high].any(peak => ends.all(it => 40 * (it - peak).abs() <= high - low))
      expect ends[0] == ends[1] or (cycles > 1 and is_at_peak)
      Cursors { a: -40, b: 1000 }
    }
  }
}

// The places across the screen where the line passes through this height.
fn places_at(heights: [Int], height: F64) -> List<Int> {
  var places = List<Int>()
  for i in 1..heights.size {
    (from, to) = (F64(heights[i - 1]) - height, F64(heights[i]) - height)
    if (from < 0.0) != (to < 0.0) {
      places.push((4.0 * (F64(i - 11) + from / (from - to))).round().to_int_clamped())
    }
  }

  places
}

// The signal in the middle of the screen, triggered `part` 257ths of the way up it.
fn centered(source: Source, scaled: Settings, part: u8, slope: Slope) -> Trace? {
  var chosen = Settings { ..scaled, coupling: :ac, multiplier: source.probe, slope, mode: :normal }
  extremes = source.signal.extremes
  chosen = turned(
    chosen,
    :position,
    -source.height_of(chosen, extremes.lowest + extremes.swing() / 2) / 10,
  )
  at_tip = extremes.lowest + extremes.swing() * (Int(part) + 1) / 257
  chosen.level = (at_tip - source.signal.mean) / source.probe.factor
  if source.signal.burst is some(burst) {
    // The asked pulse is brought to about a division from the left edge, if Delay can reach it.
    chosen.holdoff_ms = 25
    trigger = if slope == :rising { 0 } else { burst.pulses[0].width }
    chosen = turned(chosen, :delay, (burst.asked.start - trigger) / chosen.delay_per_click() - 2)
  }

  sweep(source, chosen, source.signal.period / 2)
}

// Both voltage cursors may be a hundredth of a division inside the trace, or outside it.
fn expect_slack(trace: Trace) {
  Cursors { a: low, b: high } = careful_cursors(trace.heights, :peak_to_peak)
  for slip in [-1, 1] {
    expect judge(trace, :peak_to_peak, Cursors { a: low + slip, b: high - slip })?.grade == :trusted
  }
}

test "at any scales, a sound trace gives the right answer" (job: Job, seed: u32, part: u8) {
  set_time_limit(120s)
  source = job.source(seed)
  var sound_count = 0
  for volts_step in 0..=last_volts_step {
    for time_step in 0..=last_time_step {
      for slope in Slope.all {
        trace = centered(source, Settings { volts_step, time_step }, part, slope)
          else panic("the level is inside the swing")
        if not flaws_of(trace, job.quantity).is_empty() { continue }
        expect read_carefully(trace, job.quantity).grade == :trusted
        if job.quantity.is_voltage { expect_slack(trace) }
        sound_count += 1
      }
    }
  }

  // A kick that's triggered low down has always lost its first peak.
  expect sound_count > 0 or (job == :relay and part < 128)
}

test "a ripple whose trough falls between two samples isn't blamed on the cursors" {
  // Each cycle gets 25 samples, but the trough is sharp.
  signal = shapes.rippling_supply(10 * millisecond, 12 * volt, 119 * millivolt)
  chosen = Settings {
    ..scales(100 * millivolt, 10 * millisecond),
    coupling: :ac,
    level: 40 * millivolt,
  }

  verdict = read_carefully(swept(Source { signal, probe: :x1 }, chosen), :peak_to_peak)
  expect (verdict.answer, verdict.truth) == (113 * millivolt, 119 * millivolt)
  expect verdict.grade == :misled and verdict.flaws == [:missed_peak]
}

test "a glitch that ends just as the sweep does can be read" {
  glitch = Job.reset.source(121)
  chosen = Settings {
    ..scales(100 * millivolt, 500),
    level: 250 * millivolt,
    slope: :falling,
    mode: :normal,
  }

  verdict = read_carefully(swept(glitch, chosen), :width)
  expect verdict.cursors.b == 1000 and verdict.grade == :trusted
}

test "twelve cycles that only just fit, from trough to trough, can be read" {
  chosen = Settings { ..scales(volt, millisecond), level: 1700 * millivolt, cycles: 12 }
  verdict = read_carefully(swept(Job.tone.source(199), chosen), :frequency)
  expect verdict.cursors == Cursors { a: -40, b: 1000 } and verdict.grade == :trusted
}
