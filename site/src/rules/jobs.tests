import ./flaws { Flaw, flaws_of }
import ./settings { Slope }
import ./trace { swept }

table lesson_of(job: Job) -> Flaw {
  :tone            => :untriggered
  :pedal           => :clipped
  :motor or :relay => :wrong_multiplier
  :sonar or :reset => :undersampled
  :servo           => :out_of_view
  :supply          => :too_flat
}

test "every job starts with the flaw that it's there to teach" (job: Job, seed: u32) {
  trace = swept(job.source(seed), job.first_settings())
  expect flaws_of(trace, job.quantity).has(lesson_of(job))
}

test "a triggered trace stands still" (job: Job, seed: u32, part: u8, slope: Slope) {
  source = job.source(seed)
  extremes = source.signal.extremes
  level = (extremes.lowest + extremes.swing() * (Int(part) + 1) / 257) / job.probe.factor
  chosen = Settings { ..job.first_settings(), level, slope, mode: :normal }
  traces = [1, 2, 3, 4, 5, 6].map(n => swept(source, chosen, source.signal.period * n / 7))
  expect traces.all(trace => trace.heights == traces[0].heights)
}

test "a new seed gives a new answer" {
  job = each(Job.all)
  expect job.quantity.truth(job.source(1).signal) != job.quantity.truth(job.source(2).signal)
}

// The shortest time from one rise through the middle of the signal's swing to the next.
fn briefest_cycle(signal: Signal) -> Int {
  (corners, middle) = (signal.corners, (signal.extremes.lowest + signal.extremes.highest) / 2)
  var rises = List<Int>()
  for i in 1..corners.size {
    if corners[i - 1].voltage < middle <= corners[i].voltage { rises.push(corners[i].time) }
  }

  rises.push(rises[0] + signal.period)
  List.filled_by(rises.size - 1, i => rises[i + 1] - rises[i]).min() else panic("it never rises")
}

// A pulse's width is proved, but the curves come from `sin` and `exp`, which the prover can't
// follow.
test "a wave's period and finest detail can be measured from its shape" (seed: u32) {
  for job in Job.all {
    signal = job.source(seed).signal
    cycle = briefest_cycle(signal)
    if job.quantity == :frequency { expect signal.period == cycle }
    if job.quantity == :width { continue }
    match job {
      // The note's harmonic goes round twice in a cycle.
      :pedal => expect signal.detail == cycle / 2
      // Each ring is weaker than the last, and so reaches the middle a little later.
      :relay => expect 100 * signal.detail <= 100 * cycle <= 105 * signal.detail
      else => expect signal.detail == cycle
    }
  }
}
