fn entry(month: time.Month, day: time.Day, reading: u8) -> Entry {
  Entry { date: Date { year: 2026, month, day }, sample: Sample { forecast: 0, reading } }
}

test "every entry of the second month is withheld, and a repeated date is one day" {
  split = Split.of([entry(4, 1, 1), entry(5, 1, 2), entry(3, 31, 3), entry(4, 1, 4)])
  expect split.withheld_months.keys() == [YearMonth { year: 2026, month: 4 }]
  expect samples_of(split.learning).map(sample => sample.reading) == [2, 3]
  expect samples_of(split.withheld).map(sample => sample.reading) == [1, 4]
  expect (count_days(split.learning), count_days(split.withheld)) == (2, 1)
}
