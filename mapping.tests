fn rain(forecasts: [Amount], readings: [Amount]) -> Mapping {
  require forecasts.size == readings.size and (forecasts + readings).all(amount => amount >= 0)

  samples = List.filled_by(forecasts.size, at => {
    Sample { forecast: forecasts[at], reading: readings[at] }
  })

  Mapping.fit_rain(samples)
}

test "a temperature has no dry threshold, and may be below zero" {
  forecasts = List.filled_by(18, at => Amount(3000 - at % 3 * 1000))
  samples = forecasts.map(forecast => Sample { forecast, reading: forecast - 3000 })
  mapping = Mapping.fit_temperature(samples)
  expect mapping.dry_threshold is none
  expect mapping.at(500) == -2500
}

test "drizzle that never arrived sets the threshold" {
  mapping = rain([0, 200, 400, 800, 3000, 9000], [0, 0, 0, 0, 2000, 8000])
  expect mapping.dry_threshold == 800
  expect mapping.at(each(0, 1, 799, 800)) == 0
  expect mapping.at(4900) == 4000
  expect mapping.at(20_000) == 19_000
}

test "equal forecasts are dry if most of their readings were" {
  forecasts: List<Amount> = [100, 500, 500, 500, 4000]
  expect rain(forecasts, [0, 0, 0, 700, 4000]).dry_threshold == 500
  expect rain(forecasts, [0, 0, 600, 700, 4000]).dry_threshold == 100
}

test "equal forecasts stay wet if just half of their readings were dry" {
  expect rain([100, 500, 500, 4000], [0, 0, 700, 4000]).dry_threshold == 100
}

test "a trace of rain isn't a dry reading" {
  expect rain([100, 200, 300], [0, 1, 1]).dry_threshold == 100
}

test "a yard that's wetter than the forecast gets no rain from a dry forecast" {
  mapping = rain([0, 0, 0, 1000], [each(0, 500), 1000, 2000, 3000])
  expect mapping.dry_threshold == 0
  expect mapping.at(0) == 0
  expect mapping.at(1000) == 3000
}

test "a season that never had rain still passes on a storm" {
  mapping = rain([0, 300, 600], [0, 0, 0])
  expect mapping.dry_threshold == 600
  expect mapping.at(30_000) == 29_400
}

type Drizzle = Int where 0 <= it <= 5  // With so few values, many pairs are equal.

test "no threshold matches the number of dry readings better" (pairs: List<(Drizzle, Drizzle)>) {
  samples = pairs.map(((forecast, reading)) => Sample { forecast, reading })
  learned = Mapping.fit_rain(samples).dry_threshold else panic("rain has a threshold")
  dry_pairs = samples.count(sample => sample.reading == 0)
  miss = (samples.count(sample => sample.forecast <= learned) - dry_pairs).abs()
  for other in 0..=5 {
    expect miss <= (samples.count(sample => sample.forecast <= other) - dry_pairs).abs()
  }
}

test "the threshold alone dries what's at or below it, and keeps the rest" {
  mapping = Mapping.threshold_only(400)
  expect [0, 400, 401, 900_000].map(forecast => mapping.at(forecast)) == [0, 0, 401, 900_000]
}

test "a storm keeps its amount, and a lower forecast is corrected" {
  halving = rain([0, 10_000], [0, 5000]).with_storm_level(8000)
  expect [0, 4000, 7999, 8000, 900_000].map(forecast => halving.at(forecast))
    == [0, 2000, 3999, 8000, 900_000]
}

test "a forecast below the storm level is never corrected to more than the level" {
  doubling = rain([0, 10_000], [0, 20_000]).with_storm_level(8000)
  expect [3999, 4000, 4001, 7999, 8000, 8001].map(forecast => doubling.at(forecast))
    == [7998, 8000, 8000, 8000, 8000, 8001]
}

test "the threshold that's applied is the highest dry forecast, and is below the storm level" {
  (level, threshold) = each((1, 0), (399, 398), (400, 399), (401, 400), (900_000, 400))
  mapping = Mapping.threshold_only(400).with_storm_level(level)
  expect mapping.applied_threshold() == threshold
  expect mapping.at(threshold) == 0 and mapping.at(threshold + 1) == threshold + 1
}
