// Which mappings a season may get, from the months that it learns from.
part of trial

// A dry threshold needs this many dates at or above it, and a curve of rain this many above that.
// With fewer, one storm that missed the garden could hide the next.
const min_rainy_days = 5

// Returns the mappings to score, in order of preference. For rain, the last is the threshold alone.
fn candidates(quantity: Quantity, learning: [Entry], storm_level: StormLevel?) -> List<Mapping> {
  proved require count_days(learning) >= min_days
  proved require if quantity is :rain { could_be_rain(learning) }

  claim if quantity is :temperature {
    identical(result, [Mapping.fit_temperature(samples_of(learning)).with_storm_level(storm_level)])
  }

  claim if quantity is :rain { identical(result, rain_candidates(learning, storm_level)) }

  if quantity is :rain { return rain_candidates(learning, storm_level) }
  [Mapping.fit_temperature(samples_of(learning)).with_storm_level(storm_level)]
}

fn rain_candidates(learning: [Entry], storm_level: StormLevel?) -> List<Mapping> {
  proved require count_days(learning) >= min_rainy_days
  proved require could_be_rain(learning)

  spec fitted = Mapping.fit_rain(samples_of(learning)).with_storm_level(storm_level)

  claim fitted.dry_threshold is some(threshold)
    and if days_reaching(learning, threshold + 1) >= 5 {
      identical(result, [fitted, Mapping.threshold_only(threshold).with_storm_level(storm_level)])
    } else {
      identical(result, [
        Mapping.threshold_only(threshold_ceiling(learning)).with_storm_level(storm_level),
      ])
    }

  whole = Mapping.fit_rain(samples_of(learning)).with_storm_level(storm_level)
  learned = whole.dry_threshold else panic("rain always has a threshold")
  ceiling = threshold_ceiling(learning)
  alone = Mapping.threshold_only(min(learned, ceiling)).with_storm_level(storm_level)
  if learned < ceiling { [whole, alone] } else { [alone] }
}

// Returns the fifth highest forecast. Each date counts once, at the highest of its own.
fn threshold_ceiling(entries: [Entry]) -> Amount {
  proved require count_days(entries) >= min_rainy_days

  claim every amount: Int { (days_reaching(entries, amount) >= 5) == (amount <= result) }
  claim any entry in entries { entry.sample.forecast == result }

  var highs = Map<Date, Amount>()
  for at, entry in entries {
    invariant are_daily_highs(highs, entries[..at])

    edit high = highs.get_or_insert(entry.date, entry.sample.forecast)
    high = max(high, entry.sample.forecast)
  }

  ranked = highs.values().sorted()
  proof highs_rank_the_days(highs, entries, ranked)
  ranked[ranked.size - min_rainy_days]
}

// Counts the dates that have a forecast of at least this amount.
spec fn days_reaching(entries: [Entry], amount: Int) -> Int {
  SpecSet.of(entries.filter(entry => entry.sample.forecast >= amount).map(entry => entry.date))
    .size()
}
