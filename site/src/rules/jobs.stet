// The jobs on the bench. Each has a hidden signal, and a scope that someone left badly set.
import random
import ./measure { Quantity }
import ./settings { Probe, Settings, scales }
import ./shapes
import ./signal { Signal, microsecond, millisecond, millivolt, volt }
import ./trace { Source }

pub table Job | title: Str     | quantity: Quantity | probe: Probe {
  tone        | "Test tone"    | :frequency         | :x1
  pedal       | "Guitar pedal" | :peak_to_peak      | :x1
  motor       | "Motor drive"  | :peak_to_peak      | :x10
  sonar       | "Sonar"        | :frequency         | :x10
  servo       | "Servo"        | :width             | :x1
  supply      | "Ripple"       | :peak_to_peak      | :x1
  reset       | "Glitch"       | :width             | :x10
  relay       | "Relay kick"   | :peak_to_peak      | :x100
}

pub fn Job.number(self) -> Int { Int(self) + 1 }

// Each seed gives a different signal of the job's kind, so an answer can't be learned by heart.
pub fn Job.source(self, seed: Int) -> Source {
  claim result.probe == @probe
  claim if @quantity == :width { shapes.is_one_pulse(result.signal) }

  var rng = random.new(seed)
  Source { signal: @signal(edit rng), probe: @probe }
}

fn Job.signal(self, edit rng: random.Rng) -> Signal {
  match self {
    :tone => shapes.sine(rng.between(600, 1400) * microsecond, rng.between(1600, 2600) * millivolt)
    :pedal => {
      period = rng.between(3000, 5000) * microsecond
      shapes.plucked_note(period, rng.between(2000, 3600) * millivolt)
    }
    :motor => {
      period = rng.between(40, 80) * microsecond
      shapes.rounded_square(period, rng.between(9000, 15_000) * millivolt)
    }
    :sonar => {
      // The scope starts with a sample every 40 µs, which is just over one or two of these cycles.
      period = rng.between(39_050, 39_450) / rng.between(1, 2)
      shapes.sine(period, rng.between(4000, 6500) * millivolt)
    }
    :servo => shapes.pulse(20 * millisecond, rng.between(1050, 1950) * microsecond, 0, 5 * volt)
    :supply => shapes.rippling_supply(10 * millisecond, 12 * volt, rng.between(45, 140) * millivolt)
    :reset => {
      (period, width) = (rng.between(500, 900) * millisecond, rng.between(2200, 8000))
      shapes.pulse(period, width, 3300 * millivolt, rng.between(300, 900) * millivolt)
    }
    :relay => {
      (period, cycle) = (rng.between(500, 900) * millisecond, rng.between(11_000, 20_000))
      shapes.ringing_kick(period, cycle, rng.between(140, 230) * volt)
    }
  }
}

pub fn Job.first_settings(self) -> Settings {
  match self {
    :tone => Settings { ..scales(volt, 500 * microsecond), level: 3200 * millivolt }
    :pedal => scales(200 * millivolt, millisecond)
    :motor => Settings { ..scales(500 * millivolt, 20 * microsecond), level: -500 * millivolt }
    :sonar => Settings { ..scales(200 * millivolt, millisecond), multiplier: :x10 }
    :servo => Settings { ..scales(2 * volt, 500 * microsecond), level: 2 * volt, slope: :falling }
    :supply => scales(5 * volt, 5 * millisecond)
    :reset => Settings { ..scales(100 * millivolt, 200 * microsecond), multiplier: :x10 }
    :relay => Settings { ..scales(100 * millivolt, 200 * microsecond), level: 200 * millivolt }
  }
}
