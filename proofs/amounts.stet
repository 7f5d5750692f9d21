// Lemmas on the conversions between floats and thousandths.
part of amounts

// A result can be beyond an Amount's range, since the ends of a curve shift a forecast.
pub proof fn to_float_is_in_thousandths(thousandths: Int) {
  require -1_000_000_000 <= thousandths <= 1_000_000_000

  claim (to_float(thousandths) * 1000.0 - F64(thousandths)).abs() <= 1e-6
}

pub proof fn to_float_keeps_order(low: Int, high: Int) {
  require -1_000_000_000 <= low <= high <= 1_000_000_000

  claim to_float(low) <= to_float(high)
}

pub proof fn at_most_amount(value: Value, limit: Amount) {
  require value <= to_float(limit)

  claim to_amount(value) <= limit
}

pub proof fn to_amount_keeps_order(low: Value, high: Value) {
  require low <= high

  claim to_amount(low) <= to_amount(high)

  prove low * 1000.0 <= high * 1000.0
  prove (low * 1000.0).round() <= (high * 1000.0).round()
  prove F64(to_amount(low)) <= F64(to_amount(high))
}
