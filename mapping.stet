// What's learned for one season: a quantile curve, and for rain a threshold for dry days.

must not panic

part proofs/mapping

import ./amounts { Amount }
import ./curve { Curve, Knot, count_up_to, is_fitted, middle_of_equals, middle_rank }

// One pair's raw forecast, and what the station read. A day may have several pairs, and a sample
// has no date, so everything here counts pairs and not days.
pub data Sample { forecast: Amount, reading: Amount }

pub spec fn Sample.could_be_rain(self) -> Bool { @forecast >= 0 and @reading >= 0 }

// A forecast of rain that's at or above this is a storm, and keeps its amount. It's in thousandths.
pub type StormLevel = Int where 1 <= it <= 900_000

// Only rain has a dry threshold. A forecast that's at or below it means a dry day, unless it's a
// storm. Rain may have the threshold alone, with no curve, and then a higher forecast keeps its
// amount.
pub type Mapping {
  pub readonly dry_threshold: Amount?,
  curve: Curve?,
  pub readonly storm_level: StormLevel? = none,
}
  claim @dry_threshold is not none or @curve is not none
  claim if @dry_threshold is some(threshold) { threshold >= 0 }
  claim if @dry_threshold is some(threshold) and @curve is some(line) {
    line.knots[0] == Knot { forecast: threshold, reading: 0 }
  }

pub fn Mapping.threshold_only(threshold: Amount) -> Mapping {
  proved require threshold >= 0

  claim result.dry_threshold == threshold and result.is_threshold_only()

  Mapping { dry_threshold: threshold, curve: none }
}

pub fn Mapping.is_threshold_only(self) -> Bool { @curve is none }

pub fn Mapping.with_storm_level(take self, storm_level: StormLevel?) -> Mapping {
  // A storm level changes nothing that was learned.
  claim result.dry_threshold == old @dry_threshold and identical(result.curve, old @curve)
  claim result.storm_level == storm_level

  Mapping { ..self, storm_level }
}

// Returns the dry threshold as it's applied. A storm is never dry, so this is below the storm
// level.
pub fn Mapping.applied_threshold(self) -> Amount? {
  claim (result is none) == (@dry_threshold is none)
  claim if result is some(applied) and @dry_threshold is some(threshold) {
    applied
      == if @storm_level is some(level) and level <= threshold { level - 1 } else { threshold }
  }

  threshold = try @dry_threshold
  level = @storm_level else return threshold
  min(threshold, level - 1)
}

// Returns the correction of temperatures, which is a curve with a knot for the coldest nights.
pub fn Mapping.fit_temperature(samples: [Sample]) -> Mapping {
  proved require samples.size >= curve.min_cold_end_pairs

  spec ranked_forecasts = samples.map(sample => sample.forecast).sorted()
  spec ranked_readings = samples.map(sample => sample.reading).sorted()

  claim result.dry_threshold is none
  claim result.curve is some(line)
    and curve.is_fitted_with_cold_end(line.knots, ranked_forecasts, ranked_readings)
  claim result.starts_at_third_lowest(samples) and result.keeps_frosts(samples)

  forecasts = samples.map(sample => sample.forecast).sorted()
  readings = samples.map(sample => sample.reading).sorted()
  line = Curve.fit_with_cold_end(forecasts, readings)
  proof cold_end_is_learned(line.knots[0], samples)
  Mapping { dry_threshold: none, curve: line }
}

// Says that the curve's lowest knot is at the third lowest of these forecasts.
pub spec fn Mapping.starts_at_third_lowest(self, samples: [Sample]) -> Bool {
  @curve is some(line) and is_third_lowest(line.knots[0].forecast, samples)
}

// Says that if every pair up to the third lowest forecast froze, then no forecast that low is
// corrected to above freezing. That holds wherever the caller's unit has its freezing point.
pub spec fn Mapping.keeps_frosts(self, samples: [Sample]) -> Bool {
  every cold: Amount {
    every freezing: Amount {
      if is_third_lowest(cold, samples)
          and samples.all(sample => sample.forecast > cold or sample.reading <= freezing) {
        every forecast: Amount { forecast > cold or @ignoring_storms(forecast) <= freezing }
      }
    }
  }
}

spec fn is_third_lowest(forecast: Int, samples: [Sample]) -> Bool {
  samples.count(sample => sample.forecast < forecast) < 3
    and samples.count(sample => sample.forecast <= forecast) >= 3
}

// Returns the whole correction of rain, which is a dry threshold and a curve above it.
pub fn Mapping.fit_rain(samples: [Sample]) -> Mapping {
  proved require every sample in samples { sample.could_be_rain() }

  spec ranked_forecasts = samples.map(sample => sample.forecast).sorted()
  spec ranked_readings = samples.map(sample => sample.reading).sorted()

  claim result.dry_threshold is some(learned)
    and is_best_threshold(
      learned,
      samples.map(sample => sample.forecast),
      samples.count(sample => sample.reading == 0),
    )
  claim result.dry_threshold is some(learned)
    and result.curve is some(line)
    and is_fitted_to_wet_pairs(line, learned, ranked_forecasts, ranked_readings)

  forecasts = samples.map(sample => sample.forecast).sorted()
  readings = samples.map(sample => sample.reading).sorted()
  dry_pairs = readings.count(reading => reading == 0)
  prove dry_pairs == samples.count(sample => sample.reading == 0)
  threshold = highest_dry_forecast(forecasts, dry_pairs)
  proof order_does_not_move_threshold(forecasts, samples.map(sample => sample.forecast), dry_pairs)
  Mapping { dry_threshold: threshold, curve: fit_wet_curve(threshold, forecasts, readings) }
}

// The curve rises from zero at the threshold. Its other knots come from the wet pairs alone, since
// the dry ones are often the majority and would use up most of them.
fn fit_wet_curve(threshold: Amount, forecasts: [Amount], readings: [Amount]) -> Curve {
  proved require forecasts.size == readings.size and forecasts.is_sorted() and readings.is_sorted()
  proved require readings.all(reading => reading >= 0)

  claim result.knots[0] == Knot { forecast: threshold, reading: 0 }
  claim is_fitted_to_wet_pairs(result, threshold, forecasts, readings)

  dry = Knot { forecast: threshold, reading: 0 }
  first_wet = forecasts.partition_point(forecast => forecast <= threshold)
  proof curve.counted_come_first(forecasts, threshold)
  if first_wet == forecasts.size { return Curve.through(dry) }
  Curve.fit(forecasts[first_wet..], readings[first_wet..]).starting_at(dry)
}

// Says that after its knot at the threshold, the curve is fitted to all of the ranks above that.
spec fn is_fitted_to_wet_pairs(
  line: Curve,
  threshold: Amount,
  forecasts: [Amount],
  readings: [Amount],
) -> Bool {
  dry = count_up_to(forecasts, threshold)
  dry <= readings.size and is_fitted(line.knots[1..], forecasts[dry..], readings[dry..])
}

// Returns the threshold that makes as many forecasts dry as there were dry readings, or as near to
// that as equal forecasts allow. A forecast of zero is always dry, so rain is never invented.
fn highest_dry_forecast(forecasts: [Amount], dry_pairs: Int) -> Amount {
  proved require forecasts.is_sorted() and 0 <= dry_pairs <= forecasts.size
  proved require forecasts.all(forecast => forecast >= 0)

  claim is_best_threshold(result, forecasts, dry_pairs)

  for rank in reverse 0..dry_pairs {
    invariant every above in rank..dry_pairs {
      middle_of_equals(forecasts, forecasts[above]) >= dry_pairs
    }

    if middle_rank(forecasts, rank) < dry_pairs {
      proof last_mostly_dry_is_best(forecasts, dry_pairs, forecasts[rank])
      return forecasts[rank]
    }
  }

  0
}

// Says that no threshold comes nearer to the number of dry readings, and that no lower one comes as
// near. So a forecast is never made dry unless that improves the count.
spec fn is_best_threshold(threshold: Int, forecasts: [Amount], dry_pairs: Int) -> Bool {
  opaque

  own = miscount(threshold, forecasts, dry_pairs)
  threshold >= 0 and every other: Amount {
    if other >= threshold {
      own <= miscount(other, forecasts, dry_pairs)
    } else {
      other < 0 or own < miscount(other, forecasts, dry_pairs)
    }
  }
}

spec fn miscount(threshold: Int, forecasts: [Amount], dry_pairs: Int) -> Int {
  (count_up_to(forecasts, threshold) - dry_pairs).abs()
}

// Returns the corrected forecast, in thousandths.
pub fn Mapping.at(self, forecast: Amount) -> Int {
  spec usual = @ignoring_storms(forecast)

  claim if @applied_threshold() is some(threshold) {
    result >= 0 and (forecast > threshold or result == 0)
  }

  claim if @storm_level is some(level) and forecast >= level {
    result == forecast
  } else if @storm_level is some(level) and usual > level {
    result == level
  } else {
    result == usual
  }

  level = @storm_level else return @ignoring_storms(forecast)
  if forecast >= level { return forecast }

  // Any more than the level would put this forecast above a higher one.
  min(@ignoring_storms(forecast), level)
}

// Returns the corrected forecast as it would be with no storm level.
pub fn Mapping.ignoring_storms(self, forecast: Amount) -> Int {
  claim if @dry_threshold is some(threshold) {
    result >= 0 and (forecast > threshold or result == 0)
  }

  claim if @dry_threshold is none or @dry_threshold is some(threshold) and forecast > threshold {
    result == if @curve is some(line) { line.at(forecast) } else { forecast }
  }

  if @dry_threshold is some(threshold) and forecast <= threshold { return 0 }
  line = @curve else return forecast
  line.at(forecast)
}
