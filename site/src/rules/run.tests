import ./flaws { flaws_of }
import ./jobs { Job }
import ./remedies { remedy_for }
import ./settings { scales }
import ./signal { microsecond, millivolt }

// With seed 7, the kick rings every 13.5 µs, and its first four peaks are above 20 V.
const at_20_volts = Settings {
  ..scales(500 * millivolt, 2 * microsecond),
  multiplier: :x100,
  level: 200 * millivolt,
  mode: :normal,
}

// Which ring of the kick triggers each sweep, counting from 1.
fn rings(settings: Settings) -> List<Int> {
  kick = Job.relay.source(7)
  triggers_of(kick, settings).map(time => time % kick.signal.period / kick.signal.detail + 1)
}

test "a crossing is ignored until the sweep has ended and Holdoff has passed" {
  expect rings(at_20_volts) == [1, 3]
  expect rings(Settings { ..at_20_volts, delay: :before(20) }) == [1, 2, 3, 4]
  expect rings(Settings { ..at_20_volts, delay: :after(10 * microsecond) }) == [1, 4]
  expect rings(Settings { ..at_20_volts, holdoff_ms: 1 }) == [1]
  expect rings(Settings { ..at_20_volts, level: 1000 * millivolt }) == [1]
  expect rings(Settings { ..at_20_volts, level: 5000 * millivolt }) == []
}

test "the bright sweep goes round the run in order, and any of them is unsteady" {
  kick = Job.relay.source(7)
  [first, third] = sweeps_of(kick, at_20_volts) else panic("there are two")
  expect [0, 399, 400, 799, 800].map(ms => bright_sweep(kick, at_20_volts, ms)?.start)
    == [first, first, third, third, first].map(it => some(it.start))
  for trace in [first, third] {
    expect flaws_of(trace, :peak_to_peak) == [:unsteady]
    expect remedy_for(:unsteady, trace, :peak_to_peak) == :more_holdoff
  }
}

test "in Auto, a kick is only unsteady while it's caught" {
  in_auto = Settings { ..at_20_volts, mode: :auto }
  found = [0, 200].filter_map(ms => bright_sweep(Job.relay.source(7), in_auto, ms))
  expect found.map(it => flaws_of(it, :peak_to_peak)) == [[:unsteady], [:untriggered]]
}

test "a sweep that ends inside the next kick is blamed on Delay, which Holdoff can't outlast" {
  kick = Job.relay.source(7)
  late = Settings { ..at_20_volts, delay: :after(kick.signal.period) }
  trace = bright_sweep(kick, late, 0) else panic("it's triggered")
  expect flaws_of(trace, :peak_to_peak) == [:unsteady]
  expect remedy_for(:unsteady, trace, :peak_to_peak) == :less_delay
}

// These jobs have no kick or burst.
const plain_jobs = Job.all.filter(job => job is not :relay | :remote | :reply)

// So each crosses any level once in a period, and can only be triggered at that point.
test "a signal with no kick or burst rises once and falls once" (seed: u32) {
  for job in plain_jobs {
    corners = job.source(seed).signal.corners
    ways = List
      .filled_by(corners.size - 1, i => (corners[i + 1].voltage - corners[i].voltage).clamp(-1, 1))
      .filter(way => way != 0)
    expect List.filled_by(ways.size, i => ways[i] != ways[(i + 1) % ways.size]).count(it => it) == 2
  }
}

test "a job with no kick or burst is never unsteady" (seed: u32, settings: Settings, part: u8) {
  for job in plain_jobs {
    source = job.source(seed)
    at_tip = source.signal.extremes.lowest + source.signal.extremes.swing() * (Int(part) + 1) / 257
    level = (at_tip - source.blocked_voltage(settings)) / job.probe.factor
    expect triggers_of(source, Settings { ..settings, level }).size == 1
  }
}
