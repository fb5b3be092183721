import ./flaws { Flaw, flaws_of }
import ./run { bright_sweep }
import ./settings { Slope }
import ./trace { swept }
import ./trigger { next_crossing }

table lesson_of(job: Job) -> Flaw {
  :tone             => :untriggered
  :pedal            => :clipped
  :motor or :relay  => :wrong_multiplier
  :sonar or :reset  => :undersampled
  :servo            => :out_of_view
  :supply           => :too_flat
  :remote or :reply => :unsteady
}

test "every job starts with the flaw that it's there to teach" (job: Job, seed: u32) {
  trace = swept(job.source(seed), job.first_settings())
  expect flaws_of(trace, job.quantity).has(lesson_of(job))
}

test "once Holdoff outlasts any burst, a triggered trace stands still" (
  job: Job,
  seed: u32,
  part: u8,
  slope: Slope,
) {
  source = job.source(seed)
  extremes = source.signal.extremes
  level = (extremes.lowest + extremes.swing() * (Int(part) + 1) / 257) / job.probe.factor
  chosen = Settings { ..job.first_settings(), level, slope, mode: :normal, holdoff_ms: 25 }
  traces = [1, 2, 3, 4, 5, 6].filter_map(n => bright_sweep(source, chosen, 431 * n))
  expect traces.size == 6 and traces.all(trace => trace.heights == traces[0].heights)
  if source.signal.burst is none {
    armed = [1, 2, 3, 4, 5, 6].map(n => swept(source, chosen, source.signal.period * n / 7))
    expect armed.all(trace => trace.heights == traces[0].heights)
  }
}

test "a new seed gives a new answer" {
  job = each(Job.all)
  expect job.quantity.truth(job.source(1).signal) != job.quantity.truth(job.source(2).signal)
}

// The shortest time from one rise through the middle of the signal's swing to the next.
fn briefest_cycle(signal: Signal) -> Int {
  (corners, middle) = (signal.corners, (signal.extremes.lowest + signal.extremes.highest) / 2)
  var rises = List<Int>()
  for i in 1..corners.size {
    if corners[i - 1].voltage < middle <= corners[i].voltage { rises.push(corners[i].time) }
  }

  rises.push(rises[0] + signal.period)
  List.filled_by(rises.size - 1, i => rises[i + 1] - rises[i]).min() else panic("it never rises")
}

// A pulse's width is proved, but the curves come from `sin` and `exp`, which the prover can't
// follow.
test "a wave's period and finest detail can be measured from its shape" (seed: u32) {
  for job in Job.all {
    signal = job.source(seed).signal
    cycle = briefest_cycle(signal)
    if job.quantity == :frequency { expect signal.period == cycle }
    if job.quantity == :width { continue }
    match job {
      // The note's harmonic goes round twice in a cycle.
      :pedal => expect signal.detail == cycle / 2
      // Each ring is weaker than the last, and so reaches the middle a little later.
      :relay => expect 100 * signal.detail <= 100 * cycle <= 105 * signal.detail
      else => expect signal.detail == cycle
    }
  }
}

// Each pulse's start and width, in nanoseconds, going by where the signal crosses 2.5 V.
fn measured_pulses(signal: Signal) -> List<(Int, Int)> {
  var pulses = List<(Int, Int)>(), time = -millisecond
  while next_crossing(signal, 2500 * millivolt, :rising, time) is some(rise)
      and rise < signal.period {
    time = next_crossing(signal, 2500 * millivolt, :falling, rise) else panic("it has to fall")
    pulses.push((rise, time - rise))
  }

  expect (signal.extremes.lowest, signal.extremes.highest) == (0, 5 * volt)
  pulses
}

test "Remote has one long pulse, which it asks for, and twelve of two widths" (seed: u32) {
  signal = Job.remote.source(seed).signal
  pulses = measured_pulses(signal)
  expect pulses.map(it => it.0)
    == [0, 30, 45, 60, 75, 90, 105, 120, 135, 150, 165, 180, 195].map(it => 100_000 * it)
  expect 1_200_000 <= pulses[0].1 <= 1_900_000 and Quantity.width.truth(signal) == pulses[0].1
  widths = Set.of(pulses[1..].map(it => it.1))
  expect widths.size == 2 and widths.has(500_000) and widths.has(900_000)
  expect (signal.period, signal.detail) == (45_000_000, 500_000)
}

test "Reply has four pulses alike, and asks for a fifth" (seed: u32) {
  signal = Job.reply.source(seed).signal
  width = Quantity.width.truth(signal)
  expect measured_pulses(signal)
    == [(0, 120_000), (200_000, 120_000), (400_000, 120_000), (600_000, 120_000), (900_000, width)]
  expect 55_000 <= width <= 85_000 and (signal.period, signal.detail) == (20_000_000, width)
}
