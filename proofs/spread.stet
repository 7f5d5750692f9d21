// Lemmas for the claims on a spread's chances and ranges.
part of spread

// The misses are sorted, so a count of the outcomes up to a level is where the higher ones start.
proof fn low_outcomes_come_first(spread: Spread, middle: Int, level: Int) {
  claim every rank, miss in spread.misses {
    (middle + miss <= level) == (rank < spread.count_up_to(middle, level))
  }
}

pub proof fn chances_keep_order(
  spread: Spread,
  cold: Middle,
  warm: Middle,
  low_level: Amount,
  high_level: Amount,
) {
  require cold <= warm and low_level <= high_level

  claim spread.chance(warm, low_level) <= spread.chance(cold, high_level)

  prove spread.count_up_to(warm, low_level) <= spread.count_up_to(cold, high_level)
}
