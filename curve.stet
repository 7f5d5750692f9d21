// A quantile mapping: a line that never falls, from what was forecast to what the station read.

must not panic

part proofs/curve

import ./amounts { Amount }

// A forecast, and the reading that had the same rank in the history.
pub data Knot { forecast: Amount, reading: Amount }

pub type Curve { pub readonly knots: List<Knot> }
  claim @knots.size > 0
  claim is_rising(@knots)

spec fn is_rising(knots: [Knot]) -> Bool {
  every j in 0..knots.size {
    every i in 0..j {
      knots[i].forecast < knots[j].forecast and knots[i].reading <= knots[j].reading
    }
  }
}

// Returns the curve that has only this knot.
pub fn Curve.through(knot: Knot) -> Curve { Curve { knots: [knot] } }

// Returns this curve with one more knot, below the others.
pub fn Curve.starting_at(self, first: Knot) -> Curve {
  proved require first.forecast < @knots[0].forecast and first.reading <= @knots[0].reading

  Curve { knots: [first] + @knots }
}

// Matches the distribution of the forecasts to that of the readings.
//
// The n pairs are cut into about √n bands by rank, with a knot in the middle of each. So a longer
// history gives both a finer curve and a steadier one, and one freak reading doesn't set its end.
pub fn Curve.fit(forecasts: [Amount], readings: [Amount]) -> Curve {
  proved require forecasts.size == readings.size and forecasts.size > 0
  proved require forecasts.is_sorted() and readings.is_sorted()

  claim is_fitted(result.knots, forecasts, readings)

  // `is_fitted` says more, but it restates how the ranks are chosen, so it could share a slip with
  // the code. This says that forecasts and readings are matched by rank, however those are chosen.
  claim every knot in result.knots { is_matched(knot, forecasts, readings) }

  bands = forecasts.size.isqrt()
  band_size = forecasts.size / bands
  first_rank = (forecasts.size - (bands - 1) * band_size) / 2

  prove band_middle(forecasts.size, bands, 0) == first_rank
  var knots: List<Knot> = [knot_at(forecasts, readings, first_rank)]
  for band in 1..bands {
    invariant knots.size > 0 and is_rising(knots)
    invariant is_in_band(knots[knots.size - 1], forecasts, bands, band - 1)
    invariant covers_bands(knots, forecasts, bands, band)

    prove band_middle(forecasts.size, bands, band) == first_rank + band * band_size
    prove band_middle(forecasts.size, bands, band - 1) == first_rank + band * band_size - band_size
    knot = knot_at(forecasts, readings, first_rank + band * band_size)
    last = knots[knots.size - 1]
    proof matched_knots_rise(last, knot, forecasts, readings)
    if knot.forecast > last.forecast { knots.push(knot) }
  }

  Curve { knots }
}

// The rank of the third lowest forecast. A knot any lower could rest on one freak reading.
const cold_rank = 2

// With at least this many pairs, no band has its middle below that rank.
pub const min_cold_end_pairs = 16

// Like `fit`, but with a knot at the third lowest forecast too. A few frosts are only a small part
// of the lowest band, so without it they'd be shifted like the mild nights.
pub fn Curve.fit_with_cold_end(forecasts: [Amount], readings: [Amount]) -> Curve {
  proved require forecasts.size == readings.size and forecasts.size >= min_cold_end_pairs
  proved require forecasts.is_sorted() and readings.is_sorted()

  claim is_fitted_with_cold_end(result.knots, forecasts, readings)

  banded = Curve.fit(forecasts, readings)
  cold = knot_at(forecasts, readings, cold_rank)
  if cold.forecast < banded.knots[0].forecast { banded.starting_at(cold) } else { banded }
}

// Says that the lowest knot is at the third lowest forecast, and that the bands have their usual
// knots, of which it may be one.
pub spec fn is_fitted_with_cold_end(
  knots: [Knot],
  forecasts: [Amount],
  readings: [Amount],
) -> Bool {
  cold = knots.first() else return false
  forecasts.get(2) == cold.forecast
    and has_middle_reading(cold, forecasts, readings)
    and (is_fitted(knots, forecasts, readings) or is_fitted(knots[1..], forecasts, readings))
}

// Says that these are the knots for a sorted history. With no history, there are none.
pub spec fn is_fitted(knots: [Knot], forecasts: [Amount], readings: [Amount]) -> Bool {
  opaque

  bands = Size.of(forecasts.size).map(size => size.isqrt()) else return false
  covers_bands(knots, forecasts, bands, bands)
    and every knot in knots { has_middle_reading(knot, forecasts, readings) }
}

// Says that each of the first `done` bands has a knot, and that there are no others. Bands with
// equal forecasts share one.
spec fn covers_bands(knots: [Knot], forecasts: [Amount], bands: Int, done: Int) -> Bool {
  (every band in 0..done {
    any knot in knots { is_in_band(knot, forecasts, bands, band) }
  })
    and every knot in knots {
      any band in 0..done { is_in_band(knot, forecasts, bands, band) }
    }
}

spec fn is_in_band(knot: Knot, forecasts: [Amount], bands: Int, band: Int) -> Bool {
  forecasts.get(band_middle(forecasts.size, bands, band)) == knot.forecast
}

// Returns the rank in the middle of a band. The bands are all the same size, and the pairs that are
// left over are shared between the two ends.
spec fn band_middle(pairs: Int, bands: Int, band: Int) -> Int {
  size = pairs / max(bands, 1)
  (pairs - bands * size + (2 * band + 1) * size) / 2
}

spec fn has_middle_reading(knot: Knot, forecasts: [Amount], readings: [Amount]) -> Bool {
  readings.get(middle_of_equals(forecasts, knot.forecast)) == knot.reading
}

// Says that the knot's reading has a rank that its forecast has too.
spec fn is_matched(knot: Knot, forecasts: [Amount], readings: [Amount]) -> Bool {
  any rank in 0..min(forecasts.size, readings.size) {
    forecasts[rank] == knot.forecast and readings[rank] == knot.reading
  }
}

fn knot_at(forecasts: [Amount], readings: [Amount], rank: Int) -> Knot {
  proved require forecasts.size == readings.size and forecasts.is_sorted()
  proved require 0 <= rank < forecasts.size

  claim is_matched(result, forecasts, readings)
  claim result.forecast == forecasts[rank] and has_middle_reading(result, forecasts, readings)

  middle = middle_rank(forecasts, rank)
  Knot { forecast: forecasts[middle], reading: readings[middle] }
}

// Forecasts are often rounded, so many are equal. Those all get the middle one's rank.
pub fn middle_rank(sorted: [Amount], rank: Int) -> Int {
  proved require sorted.is_sorted() and 0 <= rank < sorted.size

  claim 0 <= result < sorted.size and sorted[result] == sorted[rank]
  claim result == middle_of_equals(sorted, sorted[rank])

  amount = sorted[rank]
  start = sorted.partition_point(other => other < amount)
  end = sorted.partition_point(other => other <= amount)
  proof counted_come_first(sorted, amount - 1)
  proof counted_come_first(sorted, amount)
  (start + end) / 2
}

// Returns the rank that's halfway through the amounts that equal this one.
pub spec fn middle_of_equals(amounts: [Amount], amount: Int) -> Int {
  (count_up_to(amounts, amount - 1) + count_up_to(amounts, amount)) / 2
}

pub spec fn count_up_to(amounts: [Amount], limit: Int) -> Int {
  amounts.count(amount => amount <= limit)
}

// Interpolates between the knots. Beyond them it keeps the nearest one's offset, since following
// the last slope would magnify its noise just when the weather is extreme.
pub fn Curve.at(self, forecast: Amount) -> Int {
  spec first = @knots[0]
  spec last = @knots[@knots.size - 1]

  claim if forecast <= first.forecast { result - forecast == first.reading - first.forecast }
  claim if forecast >= last.forecast { result - forecast == last.reading - last.forecast }
  claim every i in 1..@knots.size {
    if @knots[i - 1].forecast <= forecast < @knots[i].forecast {
      is_on_line(@knots[i - 1], @knots[i], forecast, result)
    }
  }

  next = @knots.partition_point(knot => knot.forecast <= forecast)
  if next == 0 { return shifted(@knots[0], forecast) }
  if next == @knots.size { return shifted(@knots[next - 1], forecast) }
  between(@knots[next - 1], @knots[next], forecast)
}

fn shifted(knot: Knot, forecast: Amount) -> Int { knot.reading + forecast - knot.forecast }

fn between(low: Knot, high: Knot, forecast: Amount) -> Int {
  proved require low.forecast <= forecast < high.forecast and low.reading <= high.reading

  claim low.reading <= result <= high.reading
  claim is_on_line(low, high, forecast, result)

  rise = high.reading - low.reading
  low.reading + (forecast - low.forecast) * rise / (high.forecast - low.forecast)
}

// Says that `value` is the height of the straight line through two knots, rounded down.
spec fn is_on_line(low: Knot, high: Knot, forecast: Int, value: Int) -> Bool {
  width = high.forecast - low.forecast
  weighted = low.reading * (high.forecast - forecast) + high.reading * (forecast - low.forecast)
  value * width <= weighted < (value + 1) * width
}
