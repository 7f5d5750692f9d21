// The rules that a gardener relies on, stated of the values that `Correction.apply` writes.
part of backyard

pub proof fn only_a_winner_changes_a_forecast(correction: Correction, date: Date, forecast: Value) {
  require correction.report(Season.of(date)).verdict is not :applied
  require correction.quantity is :temperature or forecast > 0.0

  claim identical(correction.corrected(date, forecast), forecast)
}

pub proof fn the_winner_is_what_is_applied(correction: Correction, date: Date, forecast: Value) {
  require correction.quantity is :temperature or forecast > 0.0

  claim if correction.trial(Season.of(date)).winner is some(winner) {
    identical(correction.corrected(date, forecast), to_float(winner.at(to_amount(forecast))))
  }
}

pub proof fn a_higher_forecast_is_never_lower(
  correction: Correction,
  date: Date,
  low: Value,
  high: Value,
) {
  require low <= high

  claim correction.corrected(date, low) <= correction.corrected(date, high)

  spec raw_low = correction.quantity.raw(low)
  spec raw_high = correction.quantity.raw(high)
  amounts.to_amount_keeps_order(raw_low, raw_high)
  if correction.trial(Season.of(date)).winner is some(winner) {
    // Rounding, the mapping and the return to a float each keep the order.
    mapping.mapping_never_falls(winner, to_amount(raw_low), to_amount(raw_high))
    amounts.to_float_keeps_order(winner.at(to_amount(raw_low)), winner.at(to_amount(raw_high)))
  }
}

pub proof fn rain_is_never_negative(correction: Correction, date: Date, forecast: Value) {
  require correction.quantity is :rain

  claim correction.corrected(date, forecast) >= 0.0
}

// This holds in every season, whether or not it's corrected.
pub proof fn rain_is_never_invented(correction: Correction, date: Date, forecast: Value) {
  require correction.quantity is :rain and forecast <= 0.0

  claim identical(correction.corrected(date, forecast), 0.0)
}

// It's `identical` because -0.0 equals zero too, and Go would print its sign.
pub proof fn a_dry_day_is_exactly_zero(correction: Correction, date: Date, forecast: Value) {
  spec report = correction.report(Season.of(date))

  claim (report.dry_threshold is not none)
    == (correction.quantity is :rain and report.verdict is :applied)
  claim if report.dry_threshold is some(threshold) and forecast <= threshold {
    identical(correction.corrected(date, forecast), 0.0)
  }

  spec raw = correction.quantity.raw(forecast)
  if correction.trial(Season.of(date)).winner is some(winner)
      and winner.dry_threshold is some(limit)
      and forecast <= to_float(limit) {
    amounts.at_most_amount(raw, limit)
  }
}

pub proof fn the_threshold_alone_keeps_amounts(
  correction: Correction,
  date: Date,
  forecast: Value,
) {
  spec report = correction.report(Season.of(date))
  spec rounded = to_float(to_amount(forecast))

  require report.is_threshold_only

  claim correction.quantity is :rain and report.verdict is :applied
  claim if report.dry_threshold is some(threshold) and rounded > threshold {
    identical(correction.corrected(date, forecast), rounded)
  }
}
