import ./tests/helpers { applied, applied_on, july_10 }
import ./tests/weather { Runs, date, false_drizzle, frost_hollow, month_of, two_months, years }

test "a frost hollow is learned in every season" {
  report = Correction.learn(:temperature, frost_hollow(each(0..5), years(2020, 2022)))
    .report(each(Season.all))

  expect report.verdict == :applied
  expect report.raw_error is some(raw) and raw > 1.3
  expect report.corrected_error is some(corrected) and corrected < 0.9
  expect report.dry_threshold is none
}

test "false drizzle is learned in every season" {
  report =
    Correction.learn(:rain, false_drizzle(each(0..5), years(2020, 2022))).report(each(Season.all))

  expect report.verdict == :applied
  expect report.dry_threshold is some(threshold) and 0.9 <= threshold <= 1.0
}

test "a report says what was withheld, and how the test went" {
  history = years(2023, 2024).map(day => Pair { date: day, forecast: 5.0, reading: 2.5 })
  expect Correction.learn(:temperature, history).report(:mar_to_may) == Report {
    verdict: :applied,
    learning_days: 123,
    withheld_days: 61,
    withheld_months: [YearMonth { year: 2023, month: 4 }, YearMonth { year: 2024, month: 5 }],
    raw_error: 2.5,
    corrected_error: 0.0,
    dry_threshold: none,
    is_threshold_only: false,
    ranges_passed: true,
    ranges_tested: 61,
    ranges_held: 61,
  }
}

test "a report on a correction that lost gives its errors, and no threshold" {
  // It's dry whatever the forecast, except in April, which is withheld.
  history = date(2023, 3, 1).through(date(2023, 5, 31)).map(day => {
    Pair { date: day, forecast: 2.0, reading: if day.month == 4 { 1.5 } else { 0.0 } }
  })

  correction = Correction.learn(:rain, history)
  expect correction.report(:mar_to_may) == Report {
    verdict: :no_better,
    learning_days: 62,
    withheld_days: 30,
    withheld_months: [YearMonth { year: 2023, month: 4 }],
    raw_error: 0.5,
    corrected_error: 1.5,
    dry_threshold: none,
    is_threshold_only: false,
    ranges_passed: false,
    ranges_tested: 0,
    ranges_held: 0,
  }

  expect applied(correction, [date(2024, 3, 1)], [0.0001]) == [0.0001]
}

test "each season gets its own verdict" {
  history = date(2023, 3, 1).through(date(2023, 9, 30)).map(day => {
    Pair { date: day, forecast: 5.0, reading: if day.month <= 5 { 2.0 } else { 5.0 } }
  })

  correction = Correction.learn(:temperature, history)
  expect Season.all.map(season => correction.report(season).verdict)
    == [:too_little_history, :applied, :no_better, :too_little_history]
}

test "with no history there's no test" {
  report = Correction.learn(each(Quantity.all), []).report(each(Season.all))
  expect report.verdict == :too_little_history
  expect report.raw_error is none and report.corrected_error is none
}

test "a bad pair is refused by its index" {
  good = Pair { date: date(2024, 1, 1), forecast: 1.0, reading: 1.0 }
  quantity = each(Quantity.all)
  bad = each(F64.nan(), F64.infinity(), -999.0)
  expect Correction.learn(quantity, [good, Pair { ..good, forecast: bad }]) fails :bad_forecast(1)
  expect Correction.learn(quantity, [good, good, Pair { ..good, reading: bad }]) fails :bad_reading(
    2
  )
}

test "of several bad pairs, the first is named" {
  good = Pair { date: date(2024, 1, 1), forecast: 1.0, reading: 1.0 }
  no_forecast = Pair { ..good, forecast: -99.0 }
  no_reading = Pair { ..good, reading: -99.0 }
  expect Correction.learn(:rain, [good, no_forecast, no_reading]) fails :bad_forecast(1)
  expect Correction.learn(:rain, [good, no_reading, no_forecast]) fails :bad_reading(1)
}

test "each forecast is corrected by the season of its own date" {
  history = years(2023, 2023).map(day => {
    Pair { date: day, forecast: 5.0, reading: if day.month is 3..=5 { 2.0 } else { 5.0 } }
  })

  dates = [date(2024, 2, 29), date(2024, 3, 1), date(2024, 5, 31), date(9999, 6, 1)]
  expect applied(Correction.learn(:temperature, history), dates, [1.23456, 1.5, -7.0, 1.23456])
    == [1.23456, -1.5, -10.0, 1.23456]
}

test "a winter spans the new year, and the answers jump on a season's first day" {
  frosty: Runs = [(28, 2.0, -2.0)]
  mild: Runs = [(30, 2.0, 2.0)]
  history = month_of(12, frosty, 2025) + month_of(1, frosty) + two_months(9, mild, mild)
  correction = Correction.learn(:temperature, history)
  expect correction.report(:dec_to_feb).withheld_months == [YearMonth { year: 2026, month: 1 }]

  dates = [date(2027, 11, 30), date(2027, 12, 1), date(2028, 2, 29), date(2028, 3, 1)]
  forecasts = List.filled(dates.size, 2.0)
  expect applied(correction, dates, forecasts) == [2.0, -2.0, -2.0, 2.0]
  expect correction.chances(dates, forecasts, 0.0) == [0.0, 1.0, 1.0, none]
}

test "a short second month leaves a season uncorrected until its sixth" {
  dates = date(2025, 6, 1).through(date(2025, 7, 19))
    + date(2025, 8, 1).through(date(2025, 8, 31))
    + date(2026, 6, 1).through(date(2026, 7, 31))
  five_months = dates.map(day => Pair { date: day, forecast: 12.0, reading: 9.0 })
  before = Correction.learn(:temperature, five_months)
  report = before.report(:jun_to_aug)
  expect report.verdict == :too_little_history
  expect (report.learning_days, report.withheld_days) == (122, 19)
  expect applied_on(before, july_10, [12.0]) == [12.0]

  after = Correction.learn(:temperature, five_months + month_of(8, [(1, 12.0, 9.0)]))
  expect after.report(:jun_to_aug).withheld_months
    == [YearMonth { year: 2025, month: 7 }, YearMonth { year: 2026, month: 8 }]
  expect after.report(:jun_to_aug).withheld_days == 20
  expect applied_on(after, july_10, [12.0]) == [9.0]
}

test "two mild days of hourly pairs don't hide the spring's frosts" {
  history = [date(2026, 3, 31), date(2026, 4, 1)].flat_map(day => {
    List.filled_by(24, hour => {
      Pair { date: day, forecast: 5.0 + F64(hour) / 4.0, reading: 11.0 + F64(hour) / 4.0 }
    })
  })

  correction = Correction.learn(:temperature, history)
  expect applied(correction, [date(2026, 4, 20)], [-3.0]) == [-3.0]
  expect correction.report(:mar_to_may).verdict == :too_little_history
}

test "the furthest accepted values are corrected exactly" {
  (quantity, forecast, reading, next, expected) = each(
    (Quantity.temperature, -95.0, 200.0, 200.0, 495.0),
    (Quantity.temperature, 200.0, -95.0, -95.0, -390.0),
    (Quantity.rain, 0.001, 900.0, 900.0, 1799.999),
    (Quantity.rain, 900.0, 0.0, 900.0, 0.0),
  )

  history = years(9999, 9999).map(day => Pair { date: day, forecast, reading })
  expect applied(Correction.learn(quantity, history), [date(0, 1, 1)], [next]) == [expected]
}

test "a history's order doesn't change what's learned" {
  quantity = each(Quantity.all)
  history = false_drizzle(1, years(2020, 2022))
  expect Correction.learn(quantity, history.sorted_by(pair => pair.reading))
    == Correction.learn(quantity, history)
}

test "it warns of frosts that the forecast missed, in a year that it never saw" {
  correction = Correction.learn(:temperature, frost_hollow(1, years(2020, 2022)))
  frosts = frost_hollow(2, years(2023, 2023)).filter(pair => pair.reading <= 0.0)
  forecasts = frosts.map(pair => pair.forecast)
  lows = applied(correction, frosts.map(pair => pair.date), forecasts)
  expect forecasts.count(low => low <= 0.0) < frosts.size / 2
  expect lows.count(low => low <= 0.0) > frosts.size * 9 / 10
}

test "it removes drizzle and keeps real rain, in a year that it never saw" {
  correction = Correction.learn(:rain, false_drizzle(1, years(2020, 2022)))
  year = false_drizzle(2, years(2023, 2023))
  rain = applied(correction, year.map(pair => pair.date), year.map(pair => pair.forecast))
  for at, pair in year { expect (rain[at].bits() == 0) == (pair.reading == 0.0) }
}

test "rain below zero becomes zero, with or without a correction" {
  correction =
    Correction.learn(:rain, false_drizzle(1, years(2020, 2022)).first_items(each(0, 999)))
  expect applied(correction, [date(2024, 1, 1)], [each(-1.0, -0.002, -0.0)])[0].bits() == 0
}

test "a past rain forecast below zero counts as zero" {
  below_zero = each(-1.0, -0.8, -0.002)
  history = false_drizzle(1, years(2020, 2022))
  noisy = history.map(pair => {
    Pair { ..pair, forecast: if pair.forecast == 0.0 { below_zero } else { pair.forecast } }
  })

  expect noisy != history
  expect Correction.learn(:rain, noisy) == Correction.learn(:rain, history)
}

test "a refused call changes no forecast" {
  correction = Correction.learn(:temperature, frost_hollow(1, years(2020, 2020)))
  day = date(2024, 1, 1)
  var forecasts = [1.0, 2.0, each(F64.nan(), -999.0)]
  expect correction.apply([day, day, day], edit forecasts) fails :bad_forecast(2)
  expect correction.apply([day], edit forecasts[..2]) fails :sizes_differ
  expect correction.apply([day, day, day], edit forecasts[..2]) fails :sizes_differ
  expect forecasts[..2] == [1.0, 2.0]
}

expect applied(Correction.learn(:rain, []), [], []).is_empty()

test "a station's code for a missing reading isn't learned as weather" {
  (quantity, code) = each((Quantity.temperature, -99.9), (Quantity.rain, 999.0))
  history = two_months(3, [(22, 5.0, 2.0), (8, 0.0, code)], [(30, 5.0, 2.0)])
  expect Correction.learn(quantity, history) fails :bad_reading(22)
}

test "a code among new forecasts is refused, and changes none of them" {
  history = two_months(3, [(30, 5.0, 2.0)], [(30, 5.0, 2.0)])
  day = date(2027, 4, 1)
  var forecasts = [5.0, -99.9]
  expect Correction.learn(:temperature, history)
    .apply([day, day], edit forecasts) fails :bad_forecast(1)
  expect forecasts == [5.0, -99.9]
}

// Expects that a value is refused as a reading, as a past forecast and as a new one.
fn expect_refused(quantity: Quantity, value: F64) {
  good = Pair { date: date(2026, 3, 1), forecast: 5.0, reading: 2.0 }
  expect Correction.learn(quantity, [good, Pair { ..good, reading: value }]) fails :bad_reading(1)
  expect Correction.learn(quantity, [good, Pair { ..good, forecast: value }]) fails :bad_forecast(1)
  correction = Correction.learn(quantity, [good])
  expect applied(correction, [good.date, good.date], [5.0, value]) fails :bad_forecast(1)
}

test "a value at its limit is accepted everywhere, and a thousandth more is refused" {
  (quantity, limit, beyond) = each(
    (Quantity.temperature, -95.0, -95.001),
    (Quantity.temperature, 200.0, 200.001),
    (Quantity.rain, 900.0, 900.001),
  )

  day = date(2026, 3, 1)
  correction = Correction.learn(quantity, [Pair { date: day, forecast: limit, reading: limit }])
  expect applied(correction, [day], [limit]) == [limit]
  expect_refused(quantity, beyond)
}

test "a code of all nines is refused everywhere, from -99 down and from 999 up" {
  nines = each(-99.0, -999.0, -9999.0, -99_999.0, 999.0, 9999.0, 99_999.0)
  decimals = each(0.0, 0.9, 0.99)
  expect_refused(each(Quantity.all), if nines < 0.0 { nines - decimals } else { nines + decimals })
}
