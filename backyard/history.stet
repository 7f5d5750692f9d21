// Checks and converts what a caller gives to learn from, and runs one season's trial on it.
part of backyard

fn to_storm_level(quantity: Quantity, storm_level: F64?) -> StormLevel? fails Problem {
  claim if succeeds {
    if storm_level is some(asked) {
      result is some(rounded) and F64(rounded) == (asked * 1000.0).round()
    } else {
      result is none
    }
  }

  given = try storm_level
  if quantity is not :rain { fail :not_rain }
  if not (0.001 <= given <= 900.0) { fail :bad_storm_level }
  to_amount(given)
}

fn is_valid(quantity: Quantity, pair: Pair) -> Bool {
  quantity.accepts_forecast(pair.forecast) and quantity.accepts_reading(pair.reading)
}

spec fn is_first_invalid(quantity: Quantity, history: [Pair], at: Int) -> Bool {
  history.find_where(pair => not is_valid(quantity, pair)) is some(first) and first == at
}

fn run_trial(
  quantity: Quantity,
  history: [Pair],
  season: Season,
  storm_level: StormLevel?,
) -> Trial {
  proved require history.all(pair => is_valid(quantity, pair))

  // The trial is of this season's pairs, and all of them.
  spec own = history.filter(pair => Season.of(pair.date) == season)

  claim identical(
    result,
    Trial.run(quantity, Split.of(own.map(pair => to_entry(quantity, pair))), storm_level),
  )

  claim if result.winner is some(winner) {
    (winner.dry_threshold is not none) == (quantity is :rain) and winner.storm_level == storm_level
  }

  // A few days of odd weather never decide a season, however many pairs they have.
  claim result.withheld_days
    == count_dates(own.filter(pair => result.withheld_months.has(pair.date.year_month())))
  claim result.learning_days
    == count_dates(own.filter(pair => not result.withheld_months.has(pair.date.year_month())))
  claim if result.winner is not none { result.learning_days >= 20 and result.withheld_days >= 20 }

  in_season = history.filter(pair => Season.of(pair.date) == season)

  // Each pair that's kept was in the history, so it can be converted.
  prove every pair in in_season { is_valid(quantity, pair) }
  entries = in_season.map(pair => to_entry(quantity, pair))
  tried = Trial.run(quantity, Split.of(entries), storm_level)
  proof same_dates_split_alike(own, entries, tried.withheld_months)
  tried
}

spec fn count_dates(pairs: [Pair]) -> Int { Set.of(pairs.map(pair => pair.date)).size }

fn to_entry(quantity: Quantity, pair: Pair) -> Entry {
  proved require is_valid(quantity, pair)

  claim result.date == pair.date
  claim result.sample.reading == to_amount(pair.reading)
  claim result.sample.forecast
    == if quantity is :rain and pair.forecast < 0.0 { 0 } else { to_amount(pair.forecast) }
  claim if quantity is :rain { result.sample.could_be_rain() }

  forecast = to_amount(quantity.raw(pair.forecast))
  Entry { date: pair.date, sample: Sample { forecast, reading: to_amount(pair.reading) } }
}
