// Corrects regional forecasts for one backyard, from the readings of its own weather station.
//
// This file has the types that a caller sees. The calls are in its parts.

must not panic

part backyard/learn, backyard/apply, backyard/questions, backyard/report, backyard/rules
part proofs/backyard

import time { Date, YearMonth }
import ./amounts { Quantity, Value, to_amount, to_float }
import ./mapping { Sample, StormLevel }
import ./seasons { Season }
import ./split { Entry, Split }
import ./spread { Risk, middle_of }
import ./trial { Trial }

// A past forecast, and what the station read on that day, in the same unit.
pub data Pair { date: Date, forecast: F64, reading: F64 }

// A bad value is one that's not a number, or is outside its quantity's range. The case holds the
// index of the first.
pub type Problem =
  | bad_forecast(Size)
  | bad_reading(Size)
  | sizes_differ
  | not_temperature
  | bad_level
  | bad_risk
  | not_rain
  | bad_storm_level

// What was learned about one quantity. It has a trial for each season, and never changes.
pub type Correction { quantity: Quantity, trials: [Trial; 4] }
  claim every kept in @trials {
    if kept.winner is some(winner) { (winner.dry_threshold is not none) == (@quantity is :rain) }
  }

fn Correction.trial(self, season: Season) -> read Trial { @trials[Int(season)] }

// How cold and how warm it may well get, ends included.
pub data LikelyRange { low: F64, high: F64 }

pub type Verdict = too_little_history | no_better | applied

// How one season's correction and its ranges did in their tests.
pub data Report {
  verdict: Verdict,

  // A date counts once, however many pairs it has.
  learning_days: Size,
  withheld_days: Size,
  withheld_months: List<YearMonth>,

  // The mean absolute errors of the withheld pairs, if there was a test. The corrected one is that
  // of the correction that's applied, or if none is, of a temperature's curve or rain's threshold
  // alone.
  raw_error: F64?,
  corrected_error: F64?,

  // Where a correction of rain is applied, a forecast at or below this becomes exactly zero. It's
  // below any storm level.
  dry_threshold: F64?,

  // Says that only the threshold is applied, so that a higher forecast keeps its amount.
  is_threshold_only: Bool,

  // Says whether the season gives chances and ranges. To decide that, a range was tested for each
  // withheld pair. For rain, or with too little history, none was.
  ranges_passed: Bool,
  ranges_tested: Size,
  ranges_held: Size,
}
