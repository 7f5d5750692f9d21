// Lemmas on ranks in a sorted list, and for the claims that a curve never falls.
part of curve

// In a sorted list, a count of the amounts up to a limit is also where the higher ones start.
pub proof fn counted_come_first(sorted: [Amount], limit: Int) {
  require sorted.is_sorted()

  claim every rank, amount in sorted { (amount <= limit) == (rank < count_up_to(sorted, limit)) }
}

proof fn matched_knots_rise(low: Knot, high: Knot, forecasts: [Amount], readings: [Amount]) {
  require forecasts.is_sorted() and readings.is_sorted()
  require is_matched(low, forecasts, readings) and is_matched(high, forecasts, readings)

  claim if low.forecast < high.forecast { low.reading <= high.reading }
}

pub proof fn curve_never_falls(curve: Curve, low: Amount, high: Amount) {
  require low <= high

  claim curve.at(low) <= curve.at(high)
}
