// What's learned for one season: a quantile curve, and for rain a threshold for dry days.

must not panic

import ./amounts { Amount, Quantity }
import ./curve { Curve, Knot, middle_rank }

// One day's raw forecast, and what the station read.
pub data Sample { forecast: Amount, reading: Amount }

pub spec fn Sample.could_be_rain(self) -> Bool { @forecast >= 0 and @reading >= 0 }

// Only rain has a dry threshold. A forecast that's at or below it means a dry day.
pub type Mapping { pub readonly dry_threshold: Amount?, curve: Curve }
  claim if @dry_threshold is some(threshold) {
    threshold >= 0 and @curve.knots[0] == Knot { forecast: threshold, reading: 0 }
  }

pub fn Mapping.fit(quantity: Quantity, samples: [Sample]) -> Mapping {
  proved require samples.size > 0
  proved require if quantity is :rain {
    every sample in samples { sample.could_be_rain() }
  }

  claim (result.dry_threshold is not none) == (quantity is :rain)

  forecasts = samples.map(sample => sample.forecast).sorted()
  readings = samples.map(sample => sample.reading).sorted()
  match quantity {
    :temperature => Mapping { dry_threshold: none, curve: Curve.fit(forecasts, readings) }
    :rain => fit_rain(forecasts, readings)
  }
}

// The curve rises from zero at the threshold. Its other knots come from the wet days alone, since
// the dry ones are often the majority and would use up most of them.
fn fit_rain(forecasts: [Amount], readings: [Amount]) -> Mapping {
  proved require forecasts.size == readings.size and forecasts.is_sorted() and readings.is_sorted()
  proved require forecasts.all(forecast => forecast >= 0) and readings.all(reading => reading >= 0)

  threshold = highest_dry_forecast(forecasts, readings.count(reading => reading == 0))
  dry = Knot { forecast: threshold, reading: 0 }
  first_wet = forecasts.partition_point(forecast => forecast <= threshold)
  wet_curve = if first_wet == forecasts.size {
    Curve.through(dry)
  } else {
    Curve.fit(forecasts[first_wet..], readings[first_wet..]).starting_at(dry)
  }

  Mapping { dry_threshold: threshold, curve: wet_curve }
}

// Returns the threshold that makes as many forecasts dry as the station had dry days, or as near to
// that as equal forecasts allow. A forecast of zero is always dry, so rain is never invented.
fn highest_dry_forecast(forecasts: [Amount], dry_days: Int) -> Amount {
  proved require forecasts.is_sorted() and 0 <= dry_days <= forecasts.size

  for rank in reverse 0..dry_days {
    if middle_rank(forecasts, rank) < dry_days { return forecasts[rank] }
  }

  0
}

// Returns the corrected forecast, in thousandths.
pub fn Mapping.at(self, forecast: Amount) -> Int {
  claim if @dry_threshold is some(threshold) {
    result >= 0 and (forecast > threshold or result == 0)
  }

  claim if @dry_threshold is none { result == @curve.at(forecast) }
  claim if @dry_threshold is some(threshold) and forecast > threshold {
    result == @curve.at(forecast)
  }

  if @dry_threshold is some(threshold) and forecast <= threshold { return 0 }
  @curve.at(forecast)
}

pub proof fn mapping_never_falls(mapping: Mapping, low: Amount, high: Amount) {
  require low <= high

  claim mapping.at(low) <= mapping.at(high)

  // The curve never falls, and for rain it starts from zero at the threshold.
  curve.curve_never_falls(mapping.curve, low, high)
}
