fn spread_of(misses: [Amount]) -> Spread {
  Spread.learn(none, misses.map(miss => Sample { forecast: 0, reading: miss }))
}

test "a miss is measured from the corrected forecast, or from the raw one if none won" {
  samples = [(5000, 4000), (5000, -3000), (5000, 2000)].map(((forecast, reading)) => {
    Sample { forecast, reading }
  })

  expect Spread.learn(Mapping.fit(:temperature, samples), samples).misses == [-5000, 0, 2000]
  expect Spread.learn(none, samples).misses == [-8000, -3000, -1000]
}

test "a chance counts the outcomes at the level, and each of several that are equal" {
  spread = spread_of([3, -2, 0, 0])
  levels: List<Amount> = [7, 8, 9, 10, 12, 13]
  expect levels.map(level => spread.chance(10, level)) == [0.0, 0.25, 0.25, 0.75, 0.75, 1.0]
}

test "a range leaves out a whole number of outcomes at each end, rounded down" {
  spread = spread_of(List.filled_by(20, at => Amount(at + 1)))
  risks: List<Risk> = [1, 4, 5, 9, 10, 49]
  expect risks.map(risk => spread.range(100, risk))
    == [(101, 120), (101, 120), (102, 119), (102, 119), (103, 118), (110, 111)]
}

expect spread_of([-7]).range(2, each(1, 49)) == (-5, -5)
