import ./signal { Extremes, microsecond, millisecond, millivolt, second, volt }

test "a sine is within a thousandth of the true curve" (time: u32) {
  exact = F64(volt) * (tau * F64(time % 1_000_000) / 1_000_000.0).sin()
  expect F64(sine(millisecond, volt).voltage_at(time)).is_near(exact, 1000.0)
}

test "a supply's ripple sits on top of its level" {
  supply = rippling_supply(10 * millisecond, 12 * volt, 80 * millivolt)
  expect supply.extremes == Extremes { lowest: 12_000_000, highest: 12_080_000 }
}

test "a pulse is as wide at half its height as it was asked to be" {
  dip = pulse(second, 4 * microsecond, 3 * volt, volt)
  voltages = [-100, 0, 100, 3900, 4000, 4100].map(time => dip.voltage_at(time))
  expect voltages == [3, 2, 1, 1, 2, 3].map(volts => volts * volt)
}

test "a kick dies away, and leaves the line quiet" {
  kick = ringing_kick(second, 10 * microsecond, 100 * volt)
  expect kick.extremes_between(0, 10 * microsecond) == kick.extremes
  expect kick.extremes_between(80 * microsecond, second).swing() == 0
}

test "each pulse of a burst is as wide at half its height as it was asked to be" {
  pulses = [Pulse { start: 0, width: 8000 }, Pulse { start: 10_000, width: 4000 }]
  both = burst(millisecond, pulses, 0, 2 * volt)
  times = [-100, 0, 100, 7900, 8000, 8100, 9900, 10_000, 10_100, 13_900, 14_000, 14_100]
  expect times.map(time => both.voltage_at(time))
    == [0, 1, 2, 2, 1, 0, 0, 1, 2, 2, 1, 0].map(it => it * volt)
  expect both.detail == 4000 and both.timed_part() == pulses[0]
}
