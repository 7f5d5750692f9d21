expect to_amount(-3.2) == -3200
expect to_amount(0.0004) == 0
expect to_amount(0.0006) == 1
expect to_float(-3200) == -3.2

test "an amount survives being turned into a float" (amount: Amount) {
  expect to_amount(to_float(amount)) == amount
}

test "codes for a missing value are refused" {
  quantity = each(Quantity.all)
  code = each(F64.nan(), F64.infinity(), -F64.infinity(), -999.0, -9999.0, 9999.0)
  expect not quantity.accepts_forecast(code)
  expect not quantity.accepts_reading(code)
}

test "-99 isn't taken for a dry day" {
  code = each(-9.0, -99.0, -99.9)
  expect not Quantity.rain.accepts_forecast(code)
  expect not Quantity.rain.accepts_reading(code)
}

test "a forecast is accepted at each limit, and refused just past it" {
  (quantity, limit, outward) = each(
    (Quantity.temperature, -95.0, -9999.0),
    (Quantity.temperature, 200.0, 9999.0),
    (Quantity.rain, -1.0, -9999.0),
    (Quantity.rain, 900.0, 9999.0),
  )

  expect quantity.accepts_forecast(limit)
  expect not quantity.accepts_forecast(limit.nextafter(outward))
}

test "a reading is accepted at each limit, and refused just past it" {
  (quantity, limit, outward) = each(
    (Quantity.temperature, -95.0, -9999.0),
    (Quantity.temperature, 200.0, 9999.0),
    (Quantity.rain, 0.0, -9999.0),
    (Quantity.rain, 900.0, 9999.0),
  )

  expect quantity.accepts_reading(limit)
  expect not quantity.accepts_reading(limit.nextafter(outward))
}

test "the world's records are accepted, except the coldest in °F and the wettest in mm" {
  expect Quantity.temperature.accepts_reading(each(-89.2, 56.7, 134.1))
  expect Quantity.rain.accepts_reading(each(0.0, 71.9))
  expect not Quantity.temperature.accepts_reading(-128.6)
  expect not Quantity.rain.accepts_reading(1825.0)
}

test "a model's rain may be a little below zero, but a gauge's may not" {
  expect Quantity.rain.accepts_forecast(-0.002)
  expect not Quantity.rain.accepts_reading(-0.002)
  expect Quantity.rain.raw(each(-0.002, -0.0)).bits() == 0
  expect Quantity.temperature.raw(-0.002) == -0.002
}
