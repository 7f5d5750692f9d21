// Lemmas for the claims that the threshold's ceiling is the fifth highest date's forecast, and that
// a curve of rain helped on a wet pair.
part of trial

spec fn are_daily_highs(highs: Map<Date, Amount>, entries: [Entry]) -> Bool {
  (every entry in entries {
    highs.get(entry.date) is some(high) and entry.sample.forecast <= high
  })
    and every date, high in highs {
      any entry in entries { entry.date == date and entry.sample.forecast == high }
    }
}

proof fn highs_count_days(highs: Map<Date, Amount>, entries: [Entry], amount: Int) {
  require are_daily_highs(highs, entries)

  claim highs.values().count(high => high >= amount) == days_reaching(entries, amount)

  spec reaching = entries.filter(entry => entry.sample.forecast >= amount)
  spec dates = SpecSet.of(reaching.map(entry => entry.date))
  spec kept = highs.entry_list().filter(it => it.value >= amount)
  pigeonhole(kept, it => it.key, dates.keys())
  prove every date in dates.keys() { highs.get(date) is some(high) and high >= amount }
  pigeonhole(dates.keys(), date => date, kept.map(it => it.key))
}

proof fn highs_rank_the_days(highs: Map<Date, Amount>, entries: [Entry], ranked: [Amount]) {
  require are_daily_highs(highs, entries) and count_days(entries) >= 5
  require ranked.is_sorted() and is_permutation(ranked, highs.values())

  claim ranked.size >= 5
  claim every amount: Int {
    (days_reaching(entries, amount) >= 5) == (amount <= ranked[ranked.size - 5])
  }

  spec dates = Set.of(entries.map(entry => entry.date))
  prove every date in dates.keys() { highs.has(date) }
  prove every date in dates.keys() { highs.keys().has(date) }
  pigeonhole(dates.keys(), date => date, highs.keys())
  prove every amount: Int {
    (days_reaching(entries, amount) >= 5) == (amount <= ranked[ranked.size - 5])
  } by {
    highs_count_days(highs, entries, amount)
    prove ranked.count(high => high >= amount)
      == ranked.size - curve.count_up_to(ranked, amount - 1)
    curve.counted_come_first(ranked, amount - 1)
  }
}

// On the other pairs, a curve and its threshold alone give the same.
proof fn only_wet_pairs_beat_the_threshold(winner: Mapping?, samples: [Sample]) {
  claim if winner is some(whole)
      and whole.dry_threshold is some(threshold)
      and beats(
        whole,
        Mapping.threshold_only(threshold).with_storm_level(whole.storm_level),
        samples,
      ) {
    any sample in samples { sample.forecast > threshold and is_improved(whole, sample) }
  }

  if samples.size > 0 {
    only_wet_pairs_beat_the_threshold(winner, samples[..samples.size - 1])
  }
}
