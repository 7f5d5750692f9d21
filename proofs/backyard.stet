// Lemmas for the claims on how many days a season has, and on the order of its answers.
part of backyard

proof fn same_dates_split_alike(pairs: [Pair], entries: [Entry], months: Set<YearMonth>) {
  require pairs.size == entries.size
  require every at, pair in pairs { entries[at].date == pair.date }

  claim pairs.filter(pair => months.has(pair.date.year_month())).map(pair => pair.date)
    == entries.filter(entry => months.has(entry.date.year_month())).map(entry => entry.date)
  claim pairs.filter(pair => not months.has(pair.date.year_month())).map(pair => pair.date)
    == entries.filter(entry => not months.has(entry.date.year_month())).map(entry => entry.date)

  if pairs.size > 0 {
    same_dates_split_alike(pairs[..pairs.size - 1], entries[..pairs.size - 1], months)
  }
}

proof fn middles_keep_order(winner: mapping.Mapping?, low: Value, high: Value) {
  require low <= high

  claim middle_of(winner, to_amount(low)) <= middle_of(winner, to_amount(high))

  amounts.to_amount_keeps_order(low, high)
  if winner is some(applied) {
    mapping.mapping_never_falls(applied, to_amount(low), to_amount(high))
  }
}
