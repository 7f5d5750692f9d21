// The rules that a gardener relies on, stated of the values that `Correction.apply` writes, and
// those that `Correction.chances` and `Correction.ranges` return.
part of backyard

pub proof fn only_a_winner_changes_a_forecast(correction: Correction, date: Date, forecast: Value) {
  require correction.report(Season.of(date)).verdict is not :applied
  require correction.quantity is :temperature or forecast > 0.0

  claim identical(correction.corrected(date, forecast), forecast)
}

pub proof fn the_winner_is_what_is_applied(correction: Correction, date: Date, forecast: Value) {
  require correction.quantity is :temperature or forecast > 0.0

  claim if correction.trial(Season.of(date)).winner is some(winner) {
    identical(correction.corrected(date, forecast), to_float(winner.at(to_amount(forecast))))
  }
}

pub proof fn a_higher_forecast_is_never_lower(
  correction: Correction,
  date: Date,
  low: Value,
  high: Value,
) {
  require low <= high

  claim correction.corrected(date, low) <= correction.corrected(date, high)

  spec raw_low = correction.quantity.raw(low)
  spec raw_high = correction.quantity.raw(high)
  amounts.to_amount_keeps_order(raw_low, raw_high)
  if correction.trial(Season.of(date)).winner is some(winner) {
    // Rounding, the mapping and the return to a float each keep the order.
    mapping.mapping_never_falls(winner, to_amount(raw_low), to_amount(raw_high))
    amounts.to_float_keeps_order(winner.at(to_amount(raw_low)), winner.at(to_amount(raw_high)))
  }
}

pub proof fn rain_is_never_negative(correction: Correction, date: Date, forecast: Value) {
  require correction.quantity is :rain

  claim correction.corrected(date, forecast) >= 0.0
}

// This holds in every season, whether or not it's corrected.
pub proof fn rain_is_never_invented(correction: Correction, date: Date, forecast: Value) {
  require correction.quantity is :rain and forecast <= 0.0

  claim identical(correction.corrected(date, forecast), 0.0)
}

// It's `identical` because -0.0 equals zero too, and Go would print its sign.
pub proof fn a_dry_day_is_exactly_zero(correction: Correction, date: Date, forecast: Value) {
  spec report = correction.report(Season.of(date))

  claim (report.dry_threshold is not none)
    == (correction.quantity is :rain and report.verdict is :applied)
  claim if report.dry_threshold is some(threshold) and forecast <= threshold {
    identical(correction.corrected(date, forecast), 0.0)
  }

  spec raw = correction.quantity.raw(forecast)
  if correction.trial(Season.of(date)).winner is some(winner)
      and winner.applied_threshold() is some(limit)
      and forecast <= to_float(limit) {
    amounts.at_most_amount(raw, limit)
  }
}

pub proof fn the_threshold_alone_keeps_amounts(
  correction: Correction,
  date: Date,
  forecast: Value,
) {
  spec report = correction.report(Season.of(date))
  spec rounded = to_float(to_amount(forecast))

  require report.is_threshold_only

  claim correction.quantity is :rain and report.verdict is :applied
  claim if report.dry_threshold is some(threshold) and rounded > threshold {
    identical(correction.corrected(date, forecast), rounded)
  }

  if correction.trial(Season.of(date)).winner is some(winner)
      and winner.applied_threshold() is some(limit) {
    if to_amount(forecast) <= limit {
      amounts.to_float_keeps_order(to_amount(forecast), limit)
    } else {
      prove forecast > 0.0
    }
  }
}

// `Correction.learn` claims `has_storm_level` of the storm level that it was given.
pub proof fn a_storm_keeps_its_amount(
  correction: Correction,
  date: Date,
  forecast: Value,
  storm_level: Value,
) {
  require correction.has_storm_level(storm_level) and to_amount(forecast) >= to_amount(storm_level)
  require correction.report(Season.of(date)).verdict is :applied

  claim identical(correction.corrected(date, forecast), to_float(to_amount(forecast)))
}

// This holds in every season, and of the values as they were given. The margin is half of a
// thousandth, and a little for the floats.
pub proof fn a_storm_is_never_played_down(
  correction: Correction,
  date: Date,
  forecast: Value,
  storm_level: Value,
) {
  require correction.has_storm_level(storm_level) and forecast >= storm_level

  claim correction.corrected(date, forecast) >= forecast - 0.000_500_001

  amounts.to_amount_keeps_order(storm_level, forecast)
}

pub proof fn lighter_rain_is_corrected_up_to_the_storm_level(
  correction: Correction,
  date: Date,
  forecast: Value,
  storm_level: Value,
) {
  require correction.has_storm_level(storm_level) and to_amount(forecast) < to_amount(storm_level)
  require forecast > 0.0

  claim if correction.trial(Season.of(date)).winner is some(winner) {
    identical(
      correction.corrected(date, forecast),
      to_float(min(winner.ignoring_storms(to_amount(forecast)), to_amount(storm_level))),
    )
  }
}

pub proof fn only_a_season_that_passed_answers(
  correction: Correction,
  date: Date,
  forecast: Value,
  level: Value,
  risk: Risk,
) {
  spec passed = correction.report(Season.of(date)).ranges_passed

  claim (correction.chance(date, forecast, level) is not none) == passed
  claim (correction.range(date, forecast, risk) is not none) == passed
}

// The middle is the value that `apply` would write, to the nearest thousandth.
pub proof fn answers_start_from_the_corrected_forecast(
  correction: Correction,
  date: Date,
  forecast: Value,
  level: Value,
  risk: Risk,
) {
  spec own = correction.trial(Season.of(date))
  spec middle = middle_of(own.winner, to_amount(forecast))

  require correction.quantity is :temperature

  claim if correction.report(Season.of(date)).verdict is :applied {
    identical(to_float(middle), correction.corrected(date, forecast))
  } else {
    middle == to_amount(forecast)
  }

  claim if own.spread is some(passed) and correction.chance(date, forecast, level) is some(chance) {
    identical(chance, passed.chance(middle, to_amount(level)))
  }

  claim if own.spread is some(passed) and correction.range(date, forecast, risk) is some(range) {
    identical(range.low, to_float(passed.range(middle, risk).0))
      and identical(range.high, to_float(passed.range(middle, risk).1))
  }
}

pub proof fn a_higher_forecast_or_lower_level_is_never_likelier(
  correction: Correction,
  date: Date,
  cold: Value,
  warm: Value,
  low_level: Value,
  high_level: Value,
) {
  require cold <= warm and low_level <= high_level

  claim if correction.chance(date, warm, low_level) is some(less)
      and correction.chance(date, cold, high_level) is some(more) {
    less <= more
  }

  spec own = correction.trial(Season.of(date))
  middles_keep_order(own.winner, cold, warm)
  amounts.to_amount_keeps_order(low_level, high_level)
  if own.spread is some(passed) {
    spread.chances_keep_order(
      passed,
      middle_of(own.winner, to_amount(cold)),
      middle_of(own.winner, to_amount(warm)),
      to_amount(low_level),
      to_amount(high_level),
    )
  }
}

pub proof fn a_higher_forecast_never_lowers_a_range(
  correction: Correction,
  date: Date,
  cold: Value,
  warm: Value,
  risk: Risk,
) {
  require cold <= warm

  claim if correction.range(date, cold, risk) is some(colder)
      and correction.range(date, warm, risk) is some(warmer) {
    colder.low <= warmer.low and colder.high <= warmer.high
  }

  spec own = correction.trial(Season.of(date))
  middles_keep_order(own.winner, cold, warm)
  if own.spread is some(passed) {
    spec colder = passed.range(middle_of(own.winner, to_amount(cold)), risk)
    spec warmer = passed.range(middle_of(own.winner, to_amount(warm)), risk)
    amounts.to_float_keeps_order(colder.0, warmer.0)
    amounts.to_float_keeps_order(colder.1, warmer.1)
  }
}

pub proof fn a_smaller_risk_never_narrows_a_range(
  correction: Correction,
  date: Date,
  forecast: Value,
  small: Risk,
  large: Risk,
) {
  require small <= large

  claim if correction.range(date, forecast, small) is some(wide)
      and correction.range(date, forecast, large) is some(narrow) {
    wide.low <= narrow.low <= narrow.high <= wide.high
  }

  spec own = correction.trial(Season.of(date))
  if own.spread is some(passed) {
    spec wide = passed.range(middle_of(own.winner, to_amount(forecast)), small)
    spec narrow = passed.range(middle_of(own.winner, to_amount(forecast)), large)
    amounts.to_float_keeps_order(wide.0, narrow.0)
    amounts.to_float_keeps_order(narrow.0, narrow.1)
    amounts.to_float_keeps_order(narrow.1, wide.1)
  }
}
