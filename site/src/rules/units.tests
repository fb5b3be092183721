import ./log { Amount }

// What's printed, in the quantity's smallest unit.
fn read_back(quantity: Quantity, printed: Str) -> F64? {
  (symbol, smallest) = match quantity {
    :frequency => ("Hz", 2)
    :peak_to_peak => ("V", 1)
    :width => ("s", 0)
  }

  (number, unit) = printed.cut(' ')
  power = try ["n", "µ", "m", "", "k", "M", "G"].find_where(prefix => unit == "{prefix}{symbol}")
  (try number.to_float()) * F64(1000.pow(power - smallest))
}

test "any amount that can be logged is printed to three figures" (
  quantity: Quantity,
  drawn: Amount,
) {
  for value in [drawn, (10.pow(12) - drawn).abs(), 20 * 10.pow(12) - drawn] {
    printed = read_back(quantity, amount(quantity, value)) else panic("it can't be read")
    expect printed.is_near(F64(value), 0.005 * F64(value))
  }
}
