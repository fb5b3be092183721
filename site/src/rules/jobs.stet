// The jobs on the bench. Each has a hidden signal, and a scope that someone left badly set.
import random
import ./measure { Quantity }
import ./settings { Probe, Settings, scales }
import ./shapes
import ./signal { Pulse, Signal, microsecond, millisecond, millivolt, volt }
import ./trace { Source }

pub table Job | title: Str     | quantity: Quantity | probe: Probe {
  tone        | "Test tone"    | :frequency         | :x1
  pedal       | "Guitar pedal" | :peak_to_peak      | :x1
  motor       | "Motor drive"  | :peak_to_peak      | :x10
  sonar       | "Sonar"        | :frequency         | :x10
  servo       | "Servo"        | :width             | :x1
  supply      | "Ripple"       | :peak_to_peak      | :x1
  reset       | "Glitch"       | :width             | :x10
  relay       | "Relay kick"   | :peak_to_peak      | :x100
  remote      | "Remote"       | :width             | :x1
  reply       | "Reply"        | :width             | :x1
}

pub fn Job.number(self) -> Int { Int(self) + 1 }

// Each seed gives a different signal of the job's kind, so an answer can't be learned by heart.
pub fn Job.source(self, seed: Int) -> Source {
  claim result.probe == @probe
  claim if @quantity == :width { shapes.has_true_width(result.signal) }

  var rng = random.new(seed)
  Source { signal: @signal(edit rng), probe: @probe }
}

fn Job.signal(self, edit rng: random.Rng) -> Signal {
  match self {
    :tone => shapes.sine(rng.between(600, 1400) * microsecond, rng.between(1600, 2600) * millivolt)
    :pedal => {
      period = rng.between(3000, 5000) * microsecond
      shapes.plucked_note(period, rng.between(2000, 3600) * millivolt)
    }
    :motor => {
      period = rng.between(40, 80) * microsecond
      shapes.rounded_square(period, rng.between(9000, 15_000) * millivolt)
    }
    :sonar => {
      // The scope starts with a sample every 40 µs, which is just over one or two of these cycles.
      period = rng.between(39_050, 39_450) / rng.between(1, 2)
      shapes.sine(period, rng.between(4000, 6500) * millivolt)
    }
    :servo => shapes.pulse(20 * millisecond, rng.between(1050, 1950) * microsecond, 0, 5 * volt)
    :supply => shapes.rippling_supply(10 * millisecond, 12 * volt, rng.between(45, 140) * millivolt)
    :reset => {
      (period, width) = (rng.between(500, 900) * millisecond, rng.between(2200, 8000))
      shapes.pulse(period, width, 3300 * millivolt, rng.between(300, 900) * millivolt)
    }
    :relay => {
      (period, cycle) = (rng.between(500, 900) * millisecond, rng.between(11_000, 20_000))
      shapes.ringing_kick(period, cycle, rng.between(140, 230) * volt)
    }
    :remote => shapes.burst(45 * millisecond, remote_pulses(edit rng), 0, 5 * volt)
    :reply => shapes.burst(20 * millisecond, reply_pulses(edit rng), 4, 5 * volt)
  }
}

// A long pulse, and then twelve that spell out a key. There are always some of each width.
fn remote_pulses(edit rng: random.Rng) -> List<Pulse> {
  first = Pulse { start: 0, width: rng.between(1200, 1900) * microsecond }
  narrow_count = rng.between(3, 9)
  var widths = List.filled_by(12, i => if i < narrow_count { 500 } else { 900 })
  rng.shuffle(edit widths)
  [first] + List.filled_by(12, i => Pulse {
    start: (3000 + 1500 * i) * microsecond,
    width: widths[i] * microsecond,
  })
}

fn reply_pulses(edit rng: random.Rng) -> List<Pulse> {
  calls = List.filled_by(4, i => Pulse { start: 200 * i * microsecond, width: 120 * microsecond })
  calls + [Pulse { start: 900 * microsecond, width: rng.between(55_000, 85_000) }]
}

pub fn Job.first_settings(self) -> Settings {
  match self {
    :tone => Settings { ..scales(volt, 500 * microsecond), level: 3200 * millivolt }
    :pedal => scales(200 * millivolt, millisecond)
    :motor => Settings { ..scales(500 * millivolt, 20 * microsecond), level: -500 * millivolt }
    :sonar => Settings { ..scales(200 * millivolt, millisecond), multiplier: :x10 }
    :servo => Settings { ..scales(2 * volt, 500 * microsecond), level: 2 * volt, slope: :falling }
    :supply => scales(5 * volt, 5 * millisecond)
    :reset => Settings { ..scales(100 * millivolt, 200 * microsecond), multiplier: :x10 }
    :relay => Settings { ..scales(100 * millivolt, 200 * microsecond), level: 200 * millivolt }
    :remote => Settings { ..scales(2 * volt, 500 * microsecond), level: 2600 * millivolt }
    :reply => Settings { ..scales(2 * volt, 50 * microsecond), level: 2600 * millivolt }
  }
}
