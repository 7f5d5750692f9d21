// Lemmas for the claims that the dry threshold is the best one, that frosts are kept, and that a
// mapping never falls.
part of mapping

proof fn order_does_not_move_threshold(a: [Amount], b: [Amount], dry_pairs: Int) {
  require is_permutation(a, b)

  claim every threshold: Amount {
    is_best_threshold(threshold, a, dry_pairs) == is_best_threshold(threshold, b, dry_pairs)
  }
}

// A forecast is mostly dry if its middle rank is among the dry pairs'. The best threshold is the
// highest such forecast, or zero if there's none.
proof fn last_mostly_dry_is_best(forecasts: [Amount], dry_pairs: Int, threshold: Amount) {
  require forecasts.is_sorted() and 0 <= dry_pairs <= forecasts.size and threshold >= 0
  require threshold == 0
    or forecasts.has(threshold) and middle_of_equals(forecasts, threshold) < dry_pairs
  require every rank in 0..dry_pairs {
    if forecasts[rank] > threshold { middle_of_equals(forecasts, forecasts[rank]) >= dry_pairs }
  }

  claim is_best_threshold(threshold, forecasts, dry_pairs)

  spec next = count_up_to(forecasts, threshold)
  curve.counted_come_first(forecasts, threshold)
  curve.counted_come_first(forecasts, threshold - 1)
  prove every other: Amount {
    if 0 <= other < threshold {
      miscount(threshold, forecasts, dry_pairs) < miscount(other, forecasts, dry_pairs)
    }
  } by {
    prove count_up_to(forecasts, other) <= count_up_to(forecasts, threshold - 1)
    prove count_up_to(forecasts, threshold - 1) < next
  }

  prove every other: Amount {
    if other >= threshold {
      miscount(threshold, forecasts, dry_pairs) <= miscount(other, forecasts, dry_pairs)
    }
  } by {
    // With too few dry forecasts, the next higher forecast would overshoot by at least as many.
    if next < dry_pairs { curve.counted_come_first(forecasts, forecasts[next] - 1) }
  }
}

proof fn cold_end_is_learned(knot: Knot, samples: [Sample]) {
  spec forecasts = samples.map(sample => sample.forecast).sorted()
  spec readings = samples.map(sample => sample.reading).sorted()

  require forecasts.get(2) == knot.forecast
  require readings.get(middle_of_equals(forecasts, knot.forecast)) == knot.reading

  claim every cold: Amount { is_third_lowest(cold, samples) == (cold == knot.forecast) } by {
    sorting_keeps_counts(samples, cold - 1)
    sorting_keeps_counts(samples, cold)
    curve.counted_come_first(forecasts, cold - 1)
    curve.counted_come_first(forecasts, cold)
  }

  claim every freezing: Amount {
    if samples.all(sample => sample.forecast > knot.forecast or sample.reading <= freezing) {
      knot.reading <= freezing
    }
  } by {
    sorting_keeps_counts(samples, knot.forecast)
    sorting_keeps_counts(samples, freezing)

    // There are at least as many frosts as cold forecasts, so the reading at their rank is a frost.
    prove samples.count(sample => sample.forecast <= knot.forecast)
      <= samples.count(sample => sample.reading <= freezing)
    curve.counted_come_first(forecasts, knot.forecast - 1)
    curve.counted_come_first(readings, freezing)
  }
}

proof fn sorting_keeps_counts(samples: [Sample], limit: Int) {
  claim count_up_to(samples.map(sample => sample.forecast).sorted(), limit)
    == samples.count(sample => sample.forecast <= limit)
  claim count_up_to(samples.map(sample => sample.reading).sorted(), limit)
    == samples.count(sample => sample.reading <= limit)

  spec forecasts = samples.map(sample => sample.forecast)
  spec readings = samples.map(sample => sample.reading)
  prove count_up_to(forecasts, limit) == samples.count(sample => sample.forecast <= limit)
  prove count_up_to(readings, limit) == samples.count(sample => sample.reading <= limit)
}

pub proof fn mapping_never_falls(mapping: Mapping, low: Amount, high: Amount) {
  require low <= high

  claim mapping.at(low) <= mapping.at(high)

  // The curve never falls, and for rain it starts from zero at the threshold.
  if mapping.curve is some(line) { curve.curve_never_falls(line, low, high) }
}
