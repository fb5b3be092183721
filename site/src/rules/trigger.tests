import ./shapes
import ./signal { Leg, SmallVoltage, jagged, microsecond, millisecond, second, volt }

// Looks at every nanosecond of one period.
fn slow_crossing(signal: Signal, level: Int, slope: Slope, after: Int) -> Int? {
  voltages = List.filled_by(signal.period + 1, i => signal.voltage_at(after + i))
  if voltages.all(it => it <= level) or voltages.all(it => it >= level) { return none }
  for i in 1..voltages.size {
    rises = voltages[i - 1] < level and voltages[i] >= level
    falls = voltages[i - 1] > level and voltages[i] <= level
    if (slope == :rising and rises) or (slope == :falling and falls) { return after + i }
  }

  none
}

test "the trigger finds the very next crossing" (
  first: Leg,
  rest: List<Leg>,
  level: SmallVoltage,
  slope: Slope,
  after: i8,
) {
  signal = jagged(first, rest)
  expect next_crossing(signal, level, slope, after) == slow_crossing(signal, level, slope, after)
}

test "a sine rises through zero on the cycle, and falls through it on the half cycle" {
  tone = shapes.sine(millisecond, volt)
  expect next_crossing(tone, 0, :rising, 0) == millisecond
  expect next_crossing(tone, 0, :falling, 0) == 500 * microsecond
  expect next_crossing(tone, volt, :rising, 0) is none
}

test "a glitch is caught, however rare it is" {
  dip = shapes.pulse(second, 4 * microsecond, 3 * volt, volt)
  expect next_crossing(dip, 2 * volt, :falling, millisecond) == second
  expect next_crossing(dip, 2 * volt, :rising, millisecond) == second + 4 * microsecond
}
