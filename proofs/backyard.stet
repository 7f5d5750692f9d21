// A lemma for the claims on how many days a season has.
part of backyard

proof fn same_dates_split_alike(pairs: [Pair], entries: [Entry], months: Set<YearMonth>) {
  require pairs.size == entries.size
  require every at, pair in pairs { entries[at].date == pair.date }

  claim pairs.filter(pair => months.has(pair.date.year_month())).map(pair => pair.date)
    == entries.filter(entry => months.has(entry.date.year_month())).map(entry => entry.date)
  claim pairs.filter(pair => not months.has(pair.date.year_month())).map(pair => pair.date)
    == entries.filter(entry => not months.has(entry.date.year_month())).map(entry => entry.date)

  if pairs.size > 0 {
    same_dates_split_alike(pairs[..pairs.size - 1], entries[..pairs.size - 1], months)
  }
}
