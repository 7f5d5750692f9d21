// Checks new forecasts, and corrects them. The two questions check theirs in the same way.
part of backyard

// Rewrites each forecast in place, for the date at the same index. If it fails, none is changed.
export fn Correction.apply(self, dates: [Date], edit forecasts: [F64]) fails Problem {
  spec given = old forecasts

  claim succeeds == @accepts(dates, given)
  claim (fails :sizes_differ) == (dates.size != given.size)
  claim if fails :bad_forecast(at) { @is_first_refused(given, at) }
  claim never fails :bad_reading(_)
    | :not_temperature
    | :bad_level
    | :bad_risk
    | :not_rain
    | :bad_storm_level
  claim if fails { identical(forecasts, given) }
  claim if succeeds {
    every at, date in dates { identical(forecasts[at], @corrected(date, given[at])) }
  }

  @check_forecasts(dates, forecasts)
  for at, date in dates { forecasts[at] = @corrected(date, forecasts[at]) }
}

fn Correction.check_forecasts(self, dates: [Date], forecasts: [F64]) fails Problem {
  if dates.size != forecasts.size { fail :sizes_differ }
  if forecasts.find_where(it => not @quantity.accepts_forecast(it)) is some(at) {
    fail :bad_forecast(at)
  }
}

spec fn Correction.accepts(self, dates: [Date], forecasts: [F64]) -> Bool {
  dates.size == forecasts.size and forecasts.all(it => @quantity.accepts_forecast(it))
}

spec fn Correction.is_first_refused(self, forecasts: [F64], at: Int) -> Bool {
  forecasts.find_where(it => not @quantity.accepts_forecast(it)) is some(first) and first == at
}

fn Correction.corrected(self, date: Date, forecast: Value) -> F64 {
  raw = @quantity.raw(forecast)
  winner = @trial(Season.of(date)).winner else return raw
  to_float(winner.at(to_amount(raw)))
}
