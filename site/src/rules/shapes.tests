import ./signal { Extremes, microsecond, millisecond, millivolt, second, volt }

test "a sine is within a thousandth of the true curve" (time: u32) {
  exact = F64(volt) * (tau * F64(time % 1_000_000) / 1_000_000.0).sin()
  expect F64(sine(millisecond, volt).voltage_at(time)).is_near(exact, 1000.0)
}

test "a supply's ripple sits on top of its level" {
  supply = rippling_supply(10 * millisecond, 12 * volt, 80 * millivolt)
  expect supply.extremes == Extremes { lowest: 12_000_000, highest: 12_080_000 }
}

test "a pulse is as wide at half its height as it was asked to be" {
  dip = pulse(second, 4 * microsecond, 3 * volt, volt)
  voltages = [-100, 0, 100, 3900, 4000, 4100].map(time => dip.voltage_at(time))
  expect voltages == [3, 2, 1, 1, 2, 3].map(volts => volts * volt)
}

test "a kick dies away, and leaves the line quiet" {
  kick = ringing_kick(second, 10 * microsecond, 100 * volt)
  expect kick.extremes_between(0, 10 * microsecond) == kick.extremes
  expect kick.extremes_between(80 * microsecond, second).swing() == 0
}
