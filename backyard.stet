// Corrects regional forecasts for one backyard, from the readings of its own weather station.
//
// This file has the types that a caller sees, and the call that learns a correction. The calls that
// use one are in its parts.

must not panic

part backyard/history, backyard/apply, backyard/questions, backyard/report, backyard/rules
part proofs/backyard

import time { Date, YearMonth }
import ./amounts { Quantity, Value, to_amount, to_float }
import ./mapping { Sample, StormLevel }
import ./seasons { Season }
import ./split { Entry, Split }
import ./spread { Risk, middle_of }
import ./trial { Trial }

// A past forecast, and what the station read on that day, in the same unit.
pub data Pair { date: Date, forecast: F64, reading: F64 }

// A bad value is one that's not a number, or is outside its quantity's range. The case holds the
// index of the first.
pub type Problem =
  | bad_forecast(Size)
  | bad_reading(Size)
  | sizes_differ
  | not_temperature
  | bad_level
  | bad_risk
  | not_rain
  | bad_storm_level

// What was learned about one quantity. It has a trial for each season, and never changes.
pub type Correction { quantity: Quantity, trials: [Trial; 4] }
  claim every kept in @trials {
    if kept.winner is some(winner) { (winner.dry_threshold is not none) == (@quantity is :rain) }
  }

// How cold and how warm it may well get, ends included.
pub data LikelyRange { low: F64, high: F64 }

pub type Verdict = too_little_history | no_better | applied

// How one season's correction and its ranges did in their tests.
pub data Report {
  verdict: Verdict,

  // A date counts once, however many pairs it has.
  learning_days: Size,
  withheld_days: Size,
  withheld_months: List<YearMonth>,

  // The mean absolute errors of the withheld pairs, if there was a test. The corrected one is that
  // of the correction that's applied, or if none is, of a temperature's curve or rain's threshold
  // alone.
  raw_error: F64?,
  corrected_error: F64?,

  // Where a correction of rain is applied, a forecast at or below this becomes exactly zero. It's
  // below any storm level.
  dry_threshold: F64?,

  // Says that only the threshold is applied, so that a higher forecast keeps its amount.
  is_threshold_only: Bool,

  // Says whether the season gives chances and ranges. To decide that, a range was tested for each
  // withheld pair. For rain, or with too little history, none was.
  ranges_passed: Bool,
  ranges_tested: Size,
  ranges_held: Size,
}

// Learns a correction for each season, and tests it on withheld months. The history may be in any
// order, and may have gaps or several pairs for a date. Rain may have a storm level, and then a
// forecast at or above it keeps its amount.
export fn Correction.learn(
  quantity: Quantity,
  history: [Pair],
  storm_level: F64? = none,
) -> Correction fails Problem {
  spec is_asked_well = storm_level is none
    or quantity is :rain and storm_level is some(given) and 0.001 <= given <= 900.0

  claim succeeds == (is_asked_well and history.all(pair => is_valid(quantity, pair)))
  claim (fails :not_rain) == (quantity is :temperature and storm_level is not none)
  claim (fails :bad_storm_level) == (quantity is :rain and not is_asked_well)
  claim if fails :bad_forecast(at) {
    is_first_invalid(quantity, history, at) and not quantity.accepts_forecast(history[at].forecast)
  }

  claim if fails :bad_reading(at) {
    is_first_invalid(quantity, history, at) and quantity.accepts_forecast(history[at].forecast)
  }

  claim never fails :sizes_differ | :not_temperature | :bad_level | :bad_risk
  claim if succeeds { result.quantity == quantity }
  claim if succeeds { result.has_storm_level(storm_level) }
  claim if succeeds {
    every season: Season {
      identical(
        result.trial(season),
        run_trial(quantity, history, season, to_storm_level(quantity, storm_level)),
      )
    }
  }

  rounded_storm_level = to_storm_level(quantity, storm_level)
  for at, pair in history {
    if not quantity.accepts_forecast(pair.forecast) { fail :bad_forecast(at) }
    if not quantity.accepts_reading(pair.reading) { fail :bad_reading(at) }
  }

  Correction {
    quantity,
    trials: [
      run_trial(quantity, history, :dec_to_feb, rounded_storm_level),
      run_trial(quantity, history, :mar_to_may, rounded_storm_level),
      run_trial(quantity, history, :jun_to_aug, rounded_storm_level),
      run_trial(quantity, history, :sep_to_nov, rounded_storm_level),
    ],
  }
}

// Says that each season that's corrected has this storm level, rounded to thousandths.
spec fn Correction.has_storm_level(self, storm_level: F64?) -> Bool {
  every season: Season {
    if @trial(season).winner is some(winner) {
      if storm_level is some(given) {
        winner.storm_level is some(rounded) and F64(rounded) == (given * 1000.0).round()
      } else {
        winner.storm_level is none
      }
    }
  }
}

fn Correction.trial(self, season: Season) -> read Trial { @trials[Int(season)] }
