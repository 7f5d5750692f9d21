// The test that a season's ranges have to pass on the withheld months.
part of trial

// Ranges are tested at this risk, and at least this percentage of them have to hold.
const tested_risk = 10
const min_percent_held = 60

// Learns the misses, and keeps them if enough of the withheld samples are within their ranges.
fn Trial.with_range_test(take self, learning: [Sample], withheld: [Sample]) -> Trial {
  proved require learning.size > 0

  claim is_range_test(result, learning, withheld)

  learned = Spread.learn(@winner, learning)
  ranges_held = count_held(learned, @winner, withheld)
  has_passed = ranges_held * 100 >= withheld.size * min_percent_held
  Trial {
    ..self,
    ranges_tested: withheld.size,
    ranges_held,
    spread: if has_passed { learned } else { none },
  }
}

// Says that the misses are those of the learning samples alone, that the trial counted the withheld
// ones whose ranges held, and that it kept the spread just if 60% of them did.
spec fn is_range_test(trial: Trial, learning: [Sample], withheld: [Sample]) -> Bool {
  if learning.is_empty() { return false }

  learned = Spread.learn(trial.winner, learning)
  held = withheld.count(sample => holds(learned, trial.winner, sample))
  trial.ranges_tested == withheld.size
    and trial.ranges_held == held
    and identical(trial.spread, if held * 5 >= withheld.size * 3 { some(learned) } else { none })
}

spec fn holds(learned: Spread, winner: Mapping?, sample: Sample) -> Bool {
  (low, high) = learned.range(middle_of(winner, sample.forecast), 10)
  not (sample.reading < low or sample.reading > high)
}

// Counts the samples whose reading is within the range of their forecast.
fn count_held(learned: Spread, winner: Mapping?, samples: [Sample]) -> Size {
  claim result == samples.count(sample => holds(learned, winner, sample))

  samples.count(sample => {
    (low, high) = learned.range(middle_of(winner, sample.forecast), tested_risk)
    low <= sample.reading <= high
  })
}
