// Temperatures and rainfall, as callers give them and as the library works with them.
//
// Callers use floats. The library uses whole thousandths, so that interpolation and the comparison
// of errors are exact, and don't depend on the order of the history.

part proofs/amounts

// These ranges leave out the common codes for a missing value, such as -99.9 and 999. In °C, °F,
// millimeters or inches, they only lose Antarctica's coldest nights and the wettest days on record.
// A model's rain can be a little below zero.
pub table Quantity | lowest_forecast: F64 | lowest_reading: F64 | highest: F64 {
  temperature      | -95.0                | -95.0               | 200.0
  rain             | -1.0                 | 0.0                 | 900.0
}

// A value of either quantity, in the caller's unit.
pub type Value = F64 where -2000.0 <= it <= 2000.0

// A Value in thousandths of that unit.
pub type Amount = Int where -2_000_000 <= it <= 2_000_000

// These claims give the limits as README.md does, so that a slip in the table is noticed.
pub fn Quantity.accepts_forecast(self, value: F64) -> Bool {
  claim if self is :temperature { result == (-95.0 <= value <= 200.0) }
  claim if self is :rain { result == (-1.0 <= value <= 900.0) }

  @lowest_forecast <= value <= @highest
}

pub fn Quantity.accepts_reading(self, value: F64) -> Bool {
  claim if self is :temperature { result == (-95.0 <= value <= 200.0) }
  claim if self is :rain { result == (0.0 <= value <= 900.0) }

  @lowest_reading <= value <= @highest
}

// Returns a forecast as it stands when there's no correction. Only rain below zero is changed.
pub fn Quantity.raw(self, forecast: Value) -> Value {
  claim if self is :temperature or forecast > 0.0 { identical(result, forecast) }

  if self is :rain and forecast <= 0.0 { 0.0 } else { forecast }
}

pub fn to_amount(value: Value) -> Amount {
  claim F64(result) == (value * 1000.0).round()

  (value * 1000.0).round().to_int() else panic("a Value is finite and small")
}

pub fn to_float(thousandths: Int) -> F64 {
  claim if thousandths == 0 { identical(result, 0.0) }
  claim if thousandths >= 0 { result >= 0.0 }

  F64(thousandths) / 1000.0
}
