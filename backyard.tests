import ./weather { date, false_drizzle, frost_hollow, years }

test "a frost hollow is learned in every season" {
  report = Correction.learn(:temperature, frost_hollow(each(0..5), years(2020, 2022)))
    .report(each(Season.all))

  expect report.verdict == :applied
  expect report.raw_error is some(raw) and raw > 1.3
  expect report.corrected_error is some(corrected) and corrected < 0.9
  expect report.dry_threshold is none
}

test "false drizzle is learned in every season" {
  report =
    Correction.learn(:rain, false_drizzle(each(0..5), years(2020, 2022))).report(each(Season.all))

  expect report.verdict == :applied
  expect report.dry_threshold is some(threshold) and 0.9 <= threshold <= 1.0
}

test "a report says what was withheld, and how the test went" {
  history = years(2023, 2024).map(day => Pair { date: day, forecast: 5.0, reading: 2.5 })
  expect Correction.learn(:temperature, history).report(:mar_to_may) == Report {
    verdict: :applied,
    learning_days: 123,
    withheld_days: 61,
    withheld_months: [YearMonth { year: 2023, month: 4 }, YearMonth { year: 2024, month: 5 }],
    raw_error: 2.5,
    corrected_error: 0.0,
    dry_threshold: none,
  }
}

test "each season gets its own verdict" {
  history = date(2023, 3, 1).through(date(2023, 9, 30)).map(day => {
    Pair { date: day, forecast: 5.0, reading: if day.month <= 5 { 2.0 } else { 5.0 } }
  })

  correction = Correction.learn(:temperature, history)
  expect Season.all.map(season => correction.report(season).verdict)
    == [:too_little_history, :applied, :no_better, :too_little_history]
}

test "with no history there's no test" {
  report = Correction.learn(each(Quantity.all), []).report(each(Season.all))
  expect report.verdict == :too_little_history
  expect report.raw_error is none and report.corrected_error is none
}

test "a bad pair is refused by its index" {
  good = Pair { date: date(2024, 1, 1), forecast: 1.0, reading: 1.0 }
  quantity = each(Quantity.all)
  bad = each(F64.nan(), F64.infinity(), -999.0)
  expect Correction.learn(quantity, [good, Pair { ..good, forecast: bad }]) fails :bad_forecast(1)
  expect Correction.learn(quantity, [good, good, Pair { ..good, reading: bad }]) fails :bad_reading(
    2
  )
}
