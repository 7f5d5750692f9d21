// Short ways for the tests to learn a correction, use it and check its report.
import time { Date }
import ../backyard { Correction, LikelyRange }
import ./weather { Runs, date, two_months }

// Learns temperatures from March, and withholds April.
pub fn spring(march: Runs, april: Runs) -> Correction {
  Correction.learn(:temperature, two_months(3, march, april))
}

// Learns rain from June, and withholds July.
pub fn summer(june: Runs, july: Runs, storm_level: F64? = none) -> Correction {
  Correction.learn(:rain, two_months(6, june, july), storm_level)
}

// A day of the next spring, and one of the next summer.
pub const april_10 = date(2027, 4, 10)
pub const july_10 = date(2027, 7, 10)

// Returns a corrected copy of the forecasts.
pub fn applied(correction: Correction, dates: [Date], forecasts: [F64]) -> List<F64> {
  var values = copy forecasts
  correction.apply(dates, edit values)
  values
}

// In these three, every forecast is for the same day.
pub fn applied_on(correction: Correction, day: Date, forecasts: [F64]) -> List<F64> {
  applied(correction, List.filled(forecasts.size, day), forecasts)
}

pub fn chances_on(
  correction: Correction,
  day: Date,
  forecasts: [F64],
  level: F64 = 0.0,
) -> List<F64?> {
  correction.chances(List.filled(forecasts.size, day), forecasts, level)
}

pub fn ranges_on(
  correction: Correction,
  day: Date,
  forecasts: [F64],
  risk: Int = 10,
) -> List<LikelyRange?> {
  correction.ranges(List.filled(forecasts.size, day), forecasts, risk)
}

// Returns the mean of a total error. It's rounded as a report's is, so the two can be compared
// exactly.
pub fn mean_error(thousandths: Int, pairs: Int) -> F64 { F64(thousandths) / F64(pairs) / 1000.0 }
