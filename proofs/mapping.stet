// Lemmas for the claim that the dry threshold is the best one.
part of mapping

proof fn order_does_not_move_threshold(a: [Amount], b: [Amount], dry_days: Int) {
  require is_permutation(a, b)

  claim every threshold: Amount {
    is_best_threshold(threshold, a, dry_days) == is_best_threshold(threshold, b, dry_days)
  }
}

// A forecast is mostly dry if its middle rank is among the dry days'. The best threshold is the
// highest such forecast, or zero if there's none.
proof fn last_mostly_dry_is_best(forecasts: [Amount], dry_days: Int, threshold: Amount) {
  require forecasts.is_sorted() and 0 <= dry_days <= forecasts.size and threshold >= 0
  require threshold == 0
    or forecasts.has(threshold) and middle_of_equals(forecasts, threshold) < dry_days
  require every rank in 0..dry_days {
    if forecasts[rank] > threshold { middle_of_equals(forecasts, forecasts[rank]) >= dry_days }
  }

  claim is_best_threshold(threshold, forecasts, dry_days)

  spec next = count_up_to(forecasts, threshold)
  curve.counted_come_first(forecasts, threshold)
  curve.counted_come_first(forecasts, threshold - 1)
  prove every other: Amount {
    if 0 <= other < threshold {
      miscount(threshold, forecasts, dry_days) < miscount(other, forecasts, dry_days)
    }
  } by {
    prove count_up_to(forecasts, other) <= count_up_to(forecasts, threshold - 1)
    prove count_up_to(forecasts, threshold - 1) < next
  }

  prove every other: Amount {
    if other >= threshold {
      miscount(threshold, forecasts, dry_days) <= miscount(other, forecasts, dry_days)
    }
  } by {
    // With too few dry days, the next higher forecast would overshoot by at least as many.
    if next < dry_days { curve.counted_come_first(forecasts, forecasts[next] - 1) }
  }
}
