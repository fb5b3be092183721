import ./flaws { Flaw, flaws_of }
import ./settings { Slope }
import ./trace { swept }

table lesson_of(job: Job) -> Flaw {
  :tone            => :untriggered
  :pedal           => :clipped
  :motor or :relay => :wrong_multiplier
  :sonar or :reset => :undersampled
  :servo           => :out_of_view
  :supply          => :too_flat
}

test "every job starts with the flaw that it's there to teach" (job: Job, seed: u32) {
  trace = swept(job.source(seed), job.first_settings())
  expect flaws_of(trace, job.quantity).has(lesson_of(job))
}

test "a triggered trace stands still" (job: Job, seed: u32, part: u8, slope: Slope) {
  source = job.source(seed)
  extremes = source.signal.extremes
  level = (extremes.lowest + extremes.swing() * (Int(part) + 1) / 257) / job.probe.factor
  chosen = Settings { ..job.first_settings(), level, slope, mode: :normal }
  traces = [1, 2, 3, 4, 5, 6].map(n => swept(source, chosen, source.signal.period * n / 7))
  expect traces.all(trace => trace.heights == traces[0].heights)
}

test "a new seed gives a new answer" {
  job = each(Job.all)
  expect job.quantity.truth(job.source(1).signal) != job.quantity.truth(job.source(2).signal)
}
