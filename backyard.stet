// Corrects regional forecasts for one backyard, from the readings of its own weather station.

must not panic

part rules, proofs/backyard

import time { Date, YearMonth }
import ./amounts { Quantity, Value, to_amount, to_float }
import ./mapping { Sample, StormLevel }
import ./seasons { Season }
import ./split { Entry, Split }
import ./spread { Risk, middle_of }
import ./trial { Trial }

// A past forecast, and what the station read on that day, in the same unit.
pub data Pair { date: Date, forecast: F64, reading: F64 }

// A bad value is one that's not a number, or is outside its quantity's range. The case holds the
// index of the first.
pub type Problem =
  | bad_forecast(Size)
  | bad_reading(Size)
  | sizes_differ
  | not_temperature
  | bad_level
  | bad_risk
  | not_rain
  | bad_storm_level

// What was learned about one quantity. It has a trial for each season, and never changes.
pub type Correction { quantity: Quantity, trials: [Trial; 4] }
  claim every kept in @trials {
    if kept.winner is some(winner) { (winner.dry_threshold is not none) == (@quantity is :rain) }
  }

// Learns a correction for each season, and tests it on withheld months. The history may be in any
// order, and may have gaps or several pairs for a date. Rain may have a storm level, and then a
// forecast at or above it keeps its amount.
export fn Correction.learn(
  quantity: Quantity,
  history: [Pair],
  storm_level: F64? = none,
) -> Correction fails Problem {
  spec is_asked_well = storm_level is none
    or quantity is :rain and storm_level is some(given) and 0.001 <= given <= 900.0

  claim succeeds == (is_asked_well and history.all(pair => is_valid(quantity, pair)))
  claim (fails :not_rain) == (quantity is :temperature and storm_level is not none)
  claim (fails :bad_storm_level) == (quantity is :rain and not is_asked_well)
  claim if fails :bad_forecast(at) {
    is_first_invalid(quantity, history, at) and not quantity.accepts_forecast(history[at].forecast)
  }

  claim if fails :bad_reading(at) {
    is_first_invalid(quantity, history, at) and quantity.accepts_forecast(history[at].forecast)
  }

  claim never fails :sizes_differ | :not_temperature | :bad_level | :bad_risk
  claim if succeeds { result.quantity == quantity }
  claim if succeeds { result.has_storm_level(storm_level) }
  claim if succeeds {
    every season: Season {
      identical(
        result.trial(season),
        run_trial(quantity, history, season, to_storm_level(quantity, storm_level)),
      )
    }
  }

  level = to_storm_level(quantity, storm_level)
  for at, pair in history {
    if not quantity.accepts_forecast(pair.forecast) { fail :bad_forecast(at) }
    if not quantity.accepts_reading(pair.reading) { fail :bad_reading(at) }
  }

  Correction {
    quantity,
    trials: [
      run_trial(quantity, history, :dec_to_feb, level),
      run_trial(quantity, history, :mar_to_may, level),
      run_trial(quantity, history, :jun_to_aug, level),
      run_trial(quantity, history, :sep_to_nov, level),
    ],
  }
}

// Says that each season that's corrected has this storm level, rounded to thousandths.
spec fn Correction.has_storm_level(self, storm_level: F64?) -> Bool {
  every season: Season {
    if @trial(season).winner is some(winner) {
      if storm_level is some(given) {
        winner.storm_level is some(level) and F64(level) == (given * 1000.0).round()
      } else {
        winner.storm_level is none
      }
    }
  }
}

fn to_storm_level(quantity: Quantity, storm_level: F64?) -> StormLevel? fails Problem {
  claim if succeeds {
    if storm_level is some(asked) {
      result is some(rounded) and F64(rounded) == (asked * 1000.0).round()
    } else {
      result is none
    }
  }

  given = try storm_level
  if quantity is not :rain { fail :not_rain }
  if not (0.001 <= given <= 900.0) { fail :bad_storm_level }
  to_amount(given)
}

fn is_valid(quantity: Quantity, pair: Pair) -> Bool {
  quantity.accepts_forecast(pair.forecast) and quantity.accepts_reading(pair.reading)
}

spec fn is_first_invalid(quantity: Quantity, history: [Pair], at: Int) -> Bool {
  history.find_where(pair => not is_valid(quantity, pair)) is some(first) and first == at
}

fn run_trial(
  quantity: Quantity,
  history: [Pair],
  season: Season,
  storm_level: StormLevel?,
) -> Trial {
  proved require history.all(pair => is_valid(quantity, pair))

  // The trial is of this season's pairs, and all of them.
  spec own = history.filter(pair => Season.of(pair.date) == season)

  claim identical(
    result,
    Trial.run(quantity, Split.of(own.map(pair => to_entry(quantity, pair))), storm_level),
  )

  claim if result.winner is some(winner) {
    (winner.dry_threshold is not none) == (quantity is :rain) and winner.storm_level == storm_level
  }

  // A few days of odd weather never decide a season, however many pairs they have.
  claim result.withheld_days
    == count_dates(own.filter(pair => result.withheld_months.has(pair.date.year_month())))
  claim result.learning_days
    == count_dates(own.filter(pair => not result.withheld_months.has(pair.date.year_month())))
  claim if result.winner is not none { result.learning_days >= 20 and result.withheld_days >= 20 }

  in_season = history.filter(pair => Season.of(pair.date) == season)

  // Each pair that's kept was in the history, so it can be converted.
  prove every pair in in_season { is_valid(quantity, pair) }
  entries = in_season.map(pair => to_entry(quantity, pair))
  tried = Trial.run(quantity, Split.of(entries), storm_level)
  proof same_dates_split_alike(own, entries, tried.withheld_months)
  tried
}

spec fn count_dates(pairs: [Pair]) -> Int { Set.of(pairs.map(pair => pair.date)).size }

fn to_entry(quantity: Quantity, pair: Pair) -> Entry {
  proved require is_valid(quantity, pair)

  claim result.date == pair.date
  claim result.sample.reading == to_amount(pair.reading)
  claim result.sample.forecast
    == if quantity is :rain and pair.forecast < 0.0 { 0 } else { to_amount(pair.forecast) }
  claim if quantity is :rain { result.sample.could_be_rain() }

  forecast = to_amount(quantity.raw(pair.forecast))
  Entry { date: pair.date, sample: Sample { forecast, reading: to_amount(pair.reading) } }
}

fn Correction.trial(self, season: Season) -> read Trial { @trials[Int(season)] }

// Rewrites each forecast in place, for the date at the same index. If it fails, none is changed.
export fn Correction.apply(self, dates: [Date], edit forecasts: [F64]) fails Problem {
  spec given = old forecasts

  claim succeeds == (dates.size == given.size and given.all(it => @quantity.accepts_forecast(it)))
  claim (fails :sizes_differ) == (dates.size != given.size)
  claim if fails :bad_forecast(at) {
    given.find_where(it => not @quantity.accepts_forecast(it)) is some(first) and first == at
  }

  claim never fails :bad_reading(_)
    | :not_temperature
    | :bad_level
    | :bad_risk
    | :not_rain
    | :bad_storm_level
  claim if fails { identical(forecasts, given) }
  claim if succeeds {
    every at, date in dates { identical(forecasts[at], @corrected(date, given[at])) }
  }

  @check_forecasts(dates, forecasts)
  for at, date in dates { forecasts[at] = @corrected(date, forecasts[at]) }
}

fn Correction.check_forecasts(self, dates: [Date], forecasts: [F64]) fails Problem {
  if dates.size != forecasts.size { fail :sizes_differ }
  if forecasts.find_where(it => not @quantity.accepts_forecast(it)) is some(at) {
    fail :bad_forecast(at)
  }
}

spec fn Correction.accepts(self, dates: [Date], forecasts: [F64]) -> Bool {
  dates.size == forecasts.size and forecasts.all(it => @quantity.accepts_forecast(it))
}

spec fn Correction.is_first_refused(self, forecasts: [F64], at: Int) -> Bool {
  forecasts.find_where(it => not @quantity.accepts_forecast(it)) is some(first) and first == at
}

fn Correction.corrected(self, date: Date, forecast: Value) -> F64 {
  raw = @quantity.raw(forecast)
  winner = @trial(Season.of(date)).winner else return raw
  to_float(winner.at(to_amount(raw)))
}

// Returns each raw forecast's chance of a reading at or below the level, from 0 to 1, for the date
// at the same index. It's none if that date's season hasn't passed the test of its ranges.
export fn Correction.chances(self, dates: [Date], forecasts: [F64], level: F64) -> List<F64?>
    fails Problem {
  spec is_asked_well = @quantity is :temperature and -95.0 <= level <= 200.0

  claim succeeds == (is_asked_well and @accepts(dates, forecasts))
  claim (fails :not_temperature) == (@quantity is :rain)
  claim (fails :bad_level) == (@quantity is :temperature and not is_asked_well)
  claim (fails :sizes_differ) == (is_asked_well and dates.size != forecasts.size)
  claim if fails :bad_forecast(at) { @is_first_refused(forecasts, at) }
  claim never fails :bad_reading(_) | :bad_risk | :not_rain | :bad_storm_level
  claim if succeeds {
    result.size == dates.size
      and every at, date in dates { identical(result[at], @chance(date, forecasts[at], level)) }
  }

  if @quantity is not :temperature { fail :not_temperature }
  if not @quantity.accepts_reading(level) { fail :bad_level }
  @check_forecasts(dates, forecasts)
  List.filled_by(dates.size, at => @chance(dates[at], forecasts[at], level))
}

fn Correction.chance(self, date: Date, forecast: Value, level: Value) -> F64? {
  tried = @trial(Season.of(date))
  passed = try tried.spread
  passed.chance(middle_of(tried.winner, to_amount(forecast)), to_amount(level))
}

// How cold and how warm it may well get, ends included.
pub data LikelyRange { low: F64, high: F64 }

// Returns each raw forecast's range, for the date at the same index. The risk is the percentage of
// outcomes to leave out at each end. It's none if that date's season hasn't passed.
export fn Correction.ranges(self, dates: [Date], forecasts: [F64], risk: Int) -> List<LikelyRange?>
    fails Problem {
  spec is_asked_well = @quantity is :temperature and 1 <= risk <= 49

  claim succeeds == (is_asked_well and @accepts(dates, forecasts))
  claim (fails :not_temperature) == (@quantity is :rain)
  claim (fails :bad_risk) == (@quantity is :temperature and not is_asked_well)
  claim (fails :sizes_differ) == (is_asked_well and dates.size != forecasts.size)
  claim if fails :bad_forecast(at) { @is_first_refused(forecasts, at) }
  claim never fails :bad_reading(_) | :bad_level | :not_rain | :bad_storm_level
  claim if succeeds {
    result.size == dates.size
      and every at, date in dates { identical(result[at], @range(date, forecasts[at], risk)) }
  }

  if @quantity is not :temperature { fail :not_temperature }
  accepted = Risk.of(risk) else fail :bad_risk
  @check_forecasts(dates, forecasts)
  List.filled_by(dates.size, at => @range(dates[at], forecasts[at], accepted))
}

fn Correction.range(self, date: Date, forecast: Value, risk: Risk) -> LikelyRange? {
  tried = @trial(Season.of(date))
  passed = try tried.spread
  (low, high) = passed.range(middle_of(tried.winner, to_amount(forecast)), risk)
  LikelyRange { low: to_float(low), high: to_float(high) }
}

pub type Verdict = too_little_history | no_better | applied

// How one season's correction and its ranges did in their tests.
pub data Report {
  verdict: Verdict,

  // A date counts once, however many pairs it has.
  learning_days: Size,
  withheld_days: Size,
  withheld_months: List<YearMonth>,

  // The mean absolute errors of the withheld pairs, if there was a test. The corrected one is that
  // of the correction that's applied, or if none is, of the last that was tried.
  raw_error: F64?,
  corrected_error: F64?,

  // Where a correction of rain is applied, a forecast at or below this becomes exactly zero. It's
  // below any storm level.
  dry_threshold: F64?,

  // Says that only the threshold is applied, so that a higher forecast keeps its amount.
  is_threshold_only: Bool,

  // Says whether the season gives chances and ranges. To decide that, a range was tested for each
  // withheld pair. For rain, or with too little history, none was.
  ranges_passed: Bool,
  ranges_tested: Size,
  ranges_held: Size,
}

// Says whether a season's forecasts are corrected, and why.
export fn Correction.report(self, season: Season) -> Report {
  spec own = @trial(season)

  claim (result.verdict is :applied) == (own.winner is not none)
  claim (result.verdict is :no_better) == (own.winner is none and own.errors is not none)
  claim result.is_threshold_only == (own.winner is some(winner) and winner.is_threshold_only())
  claim result.learning_days == own.learning_days and result.withheld_days == own.withheld_days
  claim result.ranges_passed == (own.spread is not none)
  claim result.ranges_tested == own.ranges_tested and result.ranges_held == own.ranges_held
  claim result.withheld_months == own.withheld_months.keys()
  claim if own.errors is some(sums) {
    identical(result.raw_error, some(mean(sums.raw, sums.samples)))
      and identical(result.corrected_error, some(mean(sums.corrected, sums.samples)))
  } else {
    result.raw_error is none and result.corrected_error is none
  }

  // Without this, the rule about dry days would hold of a report that gave too low a threshold.
  claim if own.winner is some(winner) and winner.applied_threshold() is some(threshold) {
    identical(result.dry_threshold, some(to_float(threshold)))
  }

  tried = @trial(season)
  verdict: Verdict = if tried.winner is not none {
    :applied
  } else if tried.errors is not none {
    :no_better
  } else {
    :too_little_history
  }

  Report {
    verdict,
    learning_days: tried.learning_days,
    withheld_days: tried.withheld_days,
    withheld_months: tried.withheld_months.keys(),
    raw_error: tried.errors.map(errors => mean(errors.raw, errors.samples)),
    corrected_error: tried.errors.map(errors => mean(errors.corrected, errors.samples)),
    dry_threshold: (tried.winner?.applied_threshold()).map(threshold => to_float(threshold)),
    is_threshold_only: tried.winner is some(winner) and winner.is_threshold_only(),
    ranges_passed: tried.spread is not none,
    ranges_tested: tried.ranges_tested,
    ranges_held: tried.ranges_held,
  }
}

fn mean(thousandths: i128, count: Size) -> F64 { F64(thousandths) / F64(count) / 1000.0 }
