// Numbers as an instrument prints them, with three figures and a prefix.
import ./measure { Quantity, rounded }
import ./settings { points_per_division }

pub fn volts(microvolts: Int) -> Text { three_figures(microvolts, ["µV", "mV", "V", "kV", "MV"]) }

const time_units: [Str] = ["ns", "µs", "ms", "s", "ks"]

pub fn seconds(nanoseconds: Int) -> Text { three_figures(nanoseconds, time_units) }

// A time with every figure that it needs, since Delay can need four.
pub fn exact_seconds(nanoseconds: Int) -> Text {
  if nanoseconds == 0 { return seconds(0) }

  prefix = nanoseconds.abs().ilog10() / 3
  number = F64(nanoseconds) / F64(1000.pow(prefix))
  "{number} {time_units[prefix]}".replace("-", "−").replace(".0 ", " ")
}

pub fn hertz(millihertz: Int) -> Text {
  three_figures(millihertz, ["mHz", "Hz", "kHz", "MHz", "GHz"])
}

pub fn divisions(points: Int) -> Text {
  "{(F64(points) / F64(points_per_division)).to_fixed(2)} div".replace("-", "−")
}

pub fn amount(quantity: Quantity, value: Int) -> Text {
  match quantity {
    :frequency => hertz(value)
    :peak_to_peak => volts(value)
    :width => seconds(value)
  }
}

// A knob's markings are exact, so "2.00 V" is better written "2 V".
pub fn marking(amount_text: Str) -> Text { amount_text.replace(".00 ", " ").replace(".0 ", " ") }

// `value` counts the first unit, and each of the others is a thousand times the one before.
fn three_figures(value: Int, units: [Str]) -> Text {
  if value == 0 { return "0 {units.min_by(unit => unit.size) else ""}" }

  size = rounded(value.abs())
  exponent = size.ilog10()
  number = (F64(size) / F64(1000.pow(exponent / 3))).to_fixed(2 - exponent % 3)
  "{if value < 0 { "−" } else { "" }}{number} {units[exponent / 3]}"
}

expect [0, 7, 45_600, -1_234_999, 999_600].map(volts)
  == ["0 V", "7.00 µV", "45.6 mV", "−1.23 V", "1.00 V"]

expect [500, 1_505_000, 9_995].map(seconds) == ["500 ns", "1.51 ms", "10.0 µs"]

expect [0, 50, 800_000, -1_000_000, -2_500_000, 49_750_000, 4_975_000_000].map(exact_seconds)
  == ["0 s", "50 ns", "800 µs", "−1 ms", "−2.5 ms", "49.75 ms", "4.975 s"]

expect [1_923, 25_499_796, 10.pow(12)].map(hertz) == ["1.92 Hz", "25.5 kHz", "1.00 GHz"]

expect ["2.00 V", "20.0 V", "200 V", "2.50 V"].map(it => marking(it))
  == ["2 V", "20 V", "200 V", "2.50 V"]

expect [0, 250, -37].map(divisions) == ["0.00 div", "2.50 div", "−0.37 div"]
