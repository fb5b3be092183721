pub type Gap = Int where 1 <= it <= 12
pub type SmallVoltage = Int where -20 <= it <= 20
pub data Leg { voltage: SmallVoltage, lasts: Gap }

// A jagged signal that's short enough for a test to look at every nanosecond of it.
pub fn jagged(first: Leg, rest: [Leg]) -> Signal {
  var corners: List<Corner> = [Corner { time: 0, voltage: first.voltage }], time: Int = first.lasts
  for leg in rest {
    corners.push(Corner { time, voltage: leg.voltage })
    time += leg.lasts
  }

  Signal(corners, time, time)
}

fn ramp() -> Signal {
  Signal([Corner { time: 0, voltage: 100 }, Corner { time: 80, voltage: 500 }], 100, 100)
}

test "a signal runs straight between its corners, and repeats both ways" {
  expect [0, 20, 80, 90, 100].map(time => ramp().voltage_at(time)) == [100, 200, 500, 300, 100]
  expect ramp().voltage_at(7_000_020) == 200
  expect ramp().voltage_at(-10) == 300
}

test "a signal knows its extremes and its mean" {
  expect ramp().extremes == Extremes { lowest: 100, highest: 500 }
  expect ramp().mean == 300
}

test "no peak is missed between two times" (first: Leg, rest: List<Leg>, start: i8, length: u8) {
  signal = jagged(first, rest)
  voltages = List.filled_by(Int(length) + 1, i => signal.voltage_at(Int(start) + i))
  found = signal.extremes_between(start, Int(start) + length)
  expect voltages.min() == found.lowest and voltages.max() == found.highest
}

test "the mean is the average over every nanosecond" (first: Leg, rest: List<Leg>) {
  signal = jagged(first, rest)
  total = List.filled_by(signal.period, time => signal.voltage_at(time)).sum()

  // Each voltage is rounded by under a microvolt, and so is the mean.
  expect (total - signal.mean * signal.period).abs() < 2 * signal.period
}
