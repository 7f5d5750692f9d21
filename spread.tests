fn spread_of(misses: [Amount]) -> Spread {
  Spread.learn(none, misses.map(miss => Sample { forecast: 0, reading: miss }))
}

fn six_of_each(amounts: [Amount]) -> List<Amount> { amounts.flat_map(it => List.filled(6, it)) }

test "a miss is measured from the corrected forecast, or from the raw one if none won" {
  // A curve of temperatures needs 16 samples. This one corrects 5000 to the middle reading, 2000.
  samples = six_of_each([4000, -3000, 2000]).map(reading => Sample { forecast: 5000, reading })
  expect Spread.learn(Mapping.fit_temperature(samples), samples).misses
    == six_of_each([-5000, 0, 2000])
  expect Spread.learn(none, samples).misses == six_of_each([-8000, -3000, -1000])
}

test "a chance counts the outcomes at the level, and each of several that are equal" {
  spread = spread_of([3, -2, 0, 0])
  levels: List<Amount> = [7, 8, 9, 10, 12, 13]
  expect levels.map(level => spread.chance(10, level)) == [0.0, 0.25, 0.25, 0.75, 0.75, 1.0]
}

test "a range leaves out a whole number of outcomes at each end, rounded down" {
  spread = spread_of(List.filled_by(20, at => Amount(at + 1)))
  risks: List<Risk> = [1, 4, 5, 9, 10, 49]
  expect risks.map(risk => spread.range(100, risk))
    == [(101, 120), (101, 120), (102, 119), (102, 119), (103, 118), (110, 111)]
}

expect spread_of([-7]).range(2, each(1, 49)) == (-5, -5)
