// The two questions about a temperature: its chance of reaching a level, and its range.
part of backyard

// Returns each raw forecast's chance of a reading at or below the level, from 0 to 1, for the date
// at the same index. It's none if that date's season hasn't passed the test of its ranges.
export fn Correction.chances(self, dates: [Date], forecasts: [F64], level: F64) -> List<F64?>
    fails Problem {
  spec is_asked_well = @quantity is :temperature and -95.0 <= level <= 200.0

  claim succeeds == (is_asked_well and @accepts(dates, forecasts))
  claim (fails :not_temperature) == (@quantity is :rain)
  claim (fails :bad_level) == (@quantity is :temperature and not is_asked_well)
  claim (fails :sizes_differ) == (is_asked_well and dates.size != forecasts.size)
  claim if fails :bad_forecast(at) { @is_first_refused(forecasts, at) }
  claim never fails :bad_reading(_) | :bad_risk | :not_rain | :bad_storm_level
  claim if succeeds {
    result.size == dates.size
      and every at, date in dates { identical(result[at], @chance(date, forecasts[at], level)) }
  }

  if @quantity is not :temperature { fail :not_temperature }
  if not @quantity.accepts_reading(level) { fail :bad_level }
  @check_forecasts(dates, forecasts)
  List.filled_by(dates.size, at => @chance(dates[at], forecasts[at], level))
}

fn Correction.chance(self, date: Date, forecast: Value, level: Value) -> F64? {
  tried = @trial(Season.of(date))
  passed = try tried.spread
  passed.chance(middle_of(tried.winner, to_amount(forecast)), to_amount(level))
}

// Returns each raw forecast's range, for the date at the same index. The risk is the percentage of
// outcomes to leave out at each end. It's none if that date's season hasn't passed.
export fn Correction.ranges(self, dates: [Date], forecasts: [F64], risk: Int) -> List<LikelyRange?>
    fails Problem {
  spec is_asked_well = @quantity is :temperature and 1 <= risk <= 49

  claim succeeds == (is_asked_well and @accepts(dates, forecasts))
  claim (fails :not_temperature) == (@quantity is :rain)
  claim (fails :bad_risk) == (@quantity is :temperature and not is_asked_well)
  claim (fails :sizes_differ) == (is_asked_well and dates.size != forecasts.size)
  claim if fails :bad_forecast(at) { @is_first_refused(forecasts, at) }
  claim never fails :bad_reading(_) | :bad_level | :not_rain | :bad_storm_level
  claim if succeeds {
    result.size == dates.size
      and every at, date in dates { identical(result[at], @range(date, forecasts[at], risk)) }
  }

  if @quantity is not :temperature { fail :not_temperature }
  accepted = Risk.of(risk) else fail :bad_risk
  @check_forecasts(dates, forecasts)
  List.filled_by(dates.size, at => @range(dates[at], forecasts[at], accepted))
}

fn Correction.range(self, date: Date, forecast: Value, risk: Risk) -> LikelyRange? {
  tried = @trial(Season.of(date))
  passed = try tried.spread
  (low, high) = passed.range(middle_of(tried.winner, to_amount(forecast)), risk)
  LikelyRange { low: to_float(low), high: to_float(high) }
}
