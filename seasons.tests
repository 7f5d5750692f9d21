fn month(year: time.Year, number: time.Month) -> YearMonth { YearMonth { year, month: number } }

fn winters(first: time.Year, last: time.Year) -> List<YearMonth> {
  month(first, 12).through(month(last, 2)).filter(it => it.month is 12 | 1 | 2)
}

test "each month is in its season" {
  (season, months) = each(
    (Season.dec_to_feb, [12, 1, 2]),
    (Season.mar_to_may, [3, 4, 5]),
    (Season.jun_to_aug, [6, 7, 8]),
    (Season.sep_to_nov, [9, 10, 11]),
  )

  for number in months {
    expect Season.of(month(2024, number).first_day()) == season
    expect Season.of(month(2024, number).last_day()) == season
  }
}

expect months_to_withhold([]).is_empty()
expect months_to_withhold([month(2024, 1), month(2024, 1)]).is_empty()
expect months_to_withhold(winters(2020, 2021)).keys() == [month(2021, 1)]

test "each month of the season gets its turn" {
  expect months_to_withhold(winters(2020, 2024)).keys()
    == [month(2021, 1), month(2022, 2), month(2023, 12)]
}

test "neither the order of the days nor their number in a month matters" {
  months = winters(2020, 2026)
  expect months_to_withhold(months.reversed() + months).keys() == months_to_withhold(months).keys()
}

test "a month stays withheld as the history grows" {
  expect months_to_withhold(winters(2020, 2030))
    .has_all(months_to_withhold(winters(2020, each(2021..2030))))
}
