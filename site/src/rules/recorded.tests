// A teacher's seeds and worked answers depend on each job staying as it is. So these figures sum up
// what the jobs do, and one should only be recorded again when a rule is meant to change.
import random
import ./controls { turned }
import ./flaws { flaws_of }
import ./jobs { Job }
import ./remedies { next_remedy, remedy_for }
import ./run { bright_sweep }
import ./settings { Coupling, Mode, Probe, Settings, Slope }

// The first figure is for the job's signals, and the second for its traces, flaws, blame and hints.
table recorded(job: Job) -> (Int, Int) {
  :tone   => (501283961, 394242165)
  :pedal  => (652087129, 831884795)
  :motor  => (208560260, 801711893)
  :sonar  => (494527910, 7307649)
  :servo  => (861074801, 636884496)
  :supply => (883264683, 241862195)
  :reset  => (959945023, 161320215)
  :relay  => (999807103, 75716915)
  :remote => (443116757, 932807198)
  :reply  => (163490481, 427030805)
}

fn mix(edit digest: Int, number: Int) { digest = (31 * digest + number).floor_mod(1_000_000_007) }

fn mix_text(edit digest: Int, text: Str) {
  for byte in text.bytes { mix(edit digest, byte) }
}

fn signals_digest(job: Job) -> Int {
  var digest = 0
  for seed in 0..50 {
    signal = job.source(seed).signal
    mix(edit digest, signal.detail)
    for corner in signal.corners {
      mix(edit digest, corner.time)
      mix(edit digest, corner.voltage)
    }
  }

  digest
}

test "a seed gives each job its recorded signal" {
  job = each(Job.all)
  expect signals_digest(job) == recorded(job).0
}

// Settings near the job's first ones, at any Time/div.
fn draw_settings(job: Job, edit rng: random.Rng) -> Settings {
  var chosen = job.first_settings()
  chosen = turned(chosen, :volts, chosen.volts_step + rng.between(-8, 3) * rng.below(2))
  chosen = turned(chosen, :time, rng.between(0, 17))
  chosen = turned(chosen, :position, rng.between(-20, 20))
  chosen = turned(chosen, :level, rng.between(-10, 25))
  chosen.coupling = Coupling.all[rng.below(2)]
  chosen.multiplier = Probe.all[rng.below(3)]
  chosen.slope = Slope.all[rng.below(2)]
  chosen.mode = Mode.all[rng.below(2)]
  chosen
}

fn traces_digest(job: Job) -> Int {
  var digest = 0, rng = random.new(job.number())
  for seed in 0..400 {
    source = job.source(seed)
    chosen = Settings { ..draw_settings(job, edit rng), holdoff_ms: seed % 101 }
    mix_text(edit digest, next_remedy(source, chosen, job.quantity)?.name else "sound")
    drawn = bright_sweep(source, chosen, 37 * seed) else continue
    for height in drawn.heights { mix(edit digest, height) }
    for flaw in flaws_of(drawn, job.quantity) {
      mix_text(edit digest, "{flaw.name} {remedy_for(flaw, drawn, job.quantity).name}")
    }
  }

  digest
}

test "at any Holdoff, each job has its recorded traces, flaws, blame and hints" {
  set_time_limit(120s)
  job = each(Job.all)
  expect traces_digest(job) == recorded(job).1
}
