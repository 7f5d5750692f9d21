// The test that a season's ranges have to pass on the withheld months.
part of trial

// Ranges are tested at this risk, and at least this percentage of them have to hold.
const tested_risk = 10
const min_percent_held = 60

// Says that a trial counted the ranges that held, and kept the spread just if 60% of them did.
spec fn is_range_test(trial: Trial, learned: Spread, samples: [Sample]) -> Bool {
  held = samples.count(sample => holds(learned, trial.winner, sample))
  trial.ranges_tested == samples.size
    and trial.ranges_held == held
    and identical(trial.spread, if held * 5 >= samples.size * 3 { some(learned) } else { none })
}

spec fn holds(learned: Spread, winner: Mapping?, sample: Sample) -> Bool {
  (low, high) = learned.range(middle_of(winner, sample.forecast), 10)
  not (sample.reading < low or sample.reading > high)
}

// Counts the samples whose reading is within the range of their forecast.
fn count_held(learned: Spread, winner: Mapping?, samples: [Sample]) -> Size {
  claim result == samples.count(sample => holds(learned, winner, sample))

  samples.count(sample => {
    (low, high) = learned.range(middle_of(winner, sample.forecast), tested_risk)
    low <= sample.reading <= high
  })
}
