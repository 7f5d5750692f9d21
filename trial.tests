// Returns days of one month in 2024, with forecasts that are too high by `bias`.
fn biased(month: time.Month, count: Size, bias: Int) -> List<Entry> {
  List.filled_by(count, day => {
    forecast = Amount(5000 + 100 * day)
    sample = Sample { forecast, reading: forecast - bias }
    Entry { date: Date { year: 2024, month, day: day + 1 }, sample }
  })
}

// Returns a spring whose April, which is withheld, may have a bias of its own.
fn biased_spring(bias: Int, april_bias: Int) -> List<Entry> {
  biased(3, 31, bias) + biased(4, 30, april_bias) + biased(5, 31, bias)
}

fn run(quantity: Quantity, entries: [Entry]) -> Trial { Trial.run(quantity, Split.of(entries)) }

test "a bias that holds in the withheld month is corrected" {
  trial = run(:temperature, biased_spring(3000, 3000))
  expect trial.withheld_months.keys() == [YearMonth { year: 2024, month: 4 }]
  expect (trial.learning_days, trial.withheld_days) == (62, 30)
  expect trial.errors == Errors { raw: 90_000, corrected: 0, samples: 30 }
  expect trial.winner?.at(1000) == -2000
}

test "a bias that the withheld month doesn't share is rejected" {
  // For rain the error is that of a threshold of zero, which changes nothing.
  (quantity, corrected) = each((Quantity.temperature, 90_000), (Quantity.rain, 0))
  trial = run(quantity, biased_spring(3000, 0))
  expect trial.errors == Errors { raw: 0, corrected, samples: 30 }
  expect trial.winner is none
}

test "a tie loses, and the least improvement wins" {
  expect run(:temperature, biased_spring(0, 0)).winner is none
  expect run(:temperature, biased_spring(3000, 1500)).winner is none
  expect run(:temperature, biased_spring(3000, 1501)).winner is not none
}

test "the withheld month teaches the mapping nothing" {
  expect run(:temperature, biased_spring(3000, each(2000, 9000))).winner?.at(1000) == -2000
}

test "learning and testing each need 20 days, however many entries those have" {
  learning = each(0, 19, 20)
  withheld = each(0, 19, 20)
  once = biased(3, learning, 3000) + biased(4, withheld, 3000)
  trial = run(:temperature, each(once, once + once))
  has_enough = learning == 20 and withheld == 20
  expect (trial.errors is not none) == has_enough
  expect (trial.winner is not none) == has_enough
}

test "the ceiling counts each date once at its highest forecast, and equal dates separately" {
  days: List<(time.Day, Amount)> = [
    (1, 2),
    (2, 9),
    (1, 9),
    (3, 7),
    (2, 8),
    (4, 7),
    (5, 3),
    (6, 1),
    (5, 4),
    (1, 0),
  ]
  entries = days.map(((day, forecast)) => {
    Entry { date: Date { year: 2024, month: 6, day }, sample: Sample { forecast, reading: 0 } }
  })

  expect threshold_ceiling(each(entries, entries.reversed())) == 4
}

test "ranges are only tested for temperatures, with 20 days to learn from and 20 withheld" {
  quantity = each(Quantity.all)
  learning = each(19, 20)
  withheld = each(19, 20)
  once = biased(3, learning, 3000) + biased(4, withheld, 3000)
  trial = run(quantity, once + once)
  is_tested = quantity is :temperature and learning == 20 and withheld == 20
  expect (trial.spread is not none) == is_tested
  expect (trial.ranges_held, trial.ranges_tested) == if is_tested { (40, 40) } else { (0, 0) }
}

test "the withheld month adds no miss" {
  trial = run(:temperature, biased_spring(3000, 3000) + biased(4, 10, 9000))
  expect (trial.ranges_held, trial.ranges_tested) == (30, 40)
  expect trial.spread is some(kept) and kept.misses == List.filled(62, 0)
}
