fn fitted(forecasts: [Amount], readings: [Amount]) -> Curve {
  require forecasts.size == readings.size and forecasts.size > 0

  Curve.fit(forecasts.sorted(), readings.sorted())
}

fn knot(forecast: Amount, reading: Amount) -> Knot { Knot { forecast, reading } }

expect Curve.through(knot(0, 0)).at(-1234) == -1234
expect Curve.through(knot(10, 4)).starting_at(knot(2, 0)).at(6) == 2

test "knots are in the middle of each band of ranks" {
  curve = fitted([1, 2, 3, 4, 5, 6, 7, 8, 9], [90, 80, 70, 60, 50, 40, 30, 20, 10])
  expect curve.knots == [knot(2, 20), knot(5, 50), knot(8, 80)]
}

test "it interpolates between knots, and keeps their offset beyond them" {
  curve = Curve { knots: [knot(0, -4000), knot(2000, 1000), knot(6000, 5000)] }
  expect [-3000, 0, 1000, 2000, 3000, 6000, 9000].map(forecast => curve.at(forecast))
    == [-7000, -4000, -1500, 1000, 2000, 5000, 8000]
}

test "an interpolated result is rounded down, on both sides of zero" {
  curve = Curve { knots: [knot(-3, -1), knot(0, 0), knot(3, 1)] }
  expect [-2, -1, 1, 2].map(forecast => curve.at(forecast)) == [-1, -1, 0, 0]
}

test "equal forecasts share one knot, at their median reading" {
  curve = fitted([5, 5, 5, 5, 5, 5, 5, 9, 9], [1, 2, 3, 4, 5, 6, 7, 8, 9])
  expect curve.knots == [knot(5, 4), knot(9, 9)]
}

test "one freak reading at either end doesn't move the curve" {
  curve = fitted([1, 2, 3, 4, 5, 6, 7, 8, 9], [-90_000, 2, 3, 4, 5, 6, 7, 8, 90_000])
  forecast = each(-50, 1, 9, 50)
  expect curve.at(forecast) == forecast
}

test "a constant bias is recovered exactly" (first: i16, rest: List<i16>, bias: i16, next: i16) {
  forecasts = ([first] + rest).map(forecast => Amount(forecast))
  curve = fitted(forecasts, forecasts.map(forecast => Amount(forecast + bias)))
  expect curve.at(next) == Int(next) + bias
}

test "the knots are centered on the history, whatever its size" {
  size = each(1..200)
  ranks = List.filled_by(size, rank => Amount(rank))
  knots = fitted(ranks, ranks).knots
  below = knots[0].forecast
  above = size - 1 - knots[knots.size - 1].forecast
  expect knots.size == size.isqrt()
  expect (below - above).abs() <= 1
}

test "the cold end adds a knot at the third lowest forecast, unless a band has one there" {
  size = each(min_cold_end_pairs..200)
  ranks = List.filled_by(size, rank => Amount(rank))
  expect Curve.fit_with_cold_end(ranks, ranks).knots
    == [knot(2, 2)] + fitted(ranks, ranks).knots.filter(it => it.forecast != 2)
}

test "equal forecasts each take a place at the cold end, and share their middle rank" {
  (lowest, expected) = each(
    ([1, 1, 2, 3, 4], knot(2, 2)),
    ([1, 1, 1, 2, 3], knot(1, 1)),
    ([1, 2, 3, 3, 3], knot(3, 3)),
  )

  forecasts = lowest.map(forecast => Amount(forecast)) + List.filled(95, Amount(9))
  curve = Curve.fit_with_cold_end(forecasts, List.filled_by(100, rank => Amount(rank)))
  expect curve.knots == [expected, knot(9, 52)]
}
