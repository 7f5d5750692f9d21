// Learns one season's mappings, and keeps the best on withheld months if it beats the raw forecast.
// For temperatures it also learns the misses, and keeps them if their ranges hold on those months.

must not panic

part proofs/trial

import time { Date, YearMonth }
import ./amounts { Amount, Quantity }
import ./curve
import ./mapping { Mapping, Sample, StormLevel }
import ./seasons { months_to_withhold }
import ./spread { Spread, middle_of }

// Learning and testing each need this many days, which is most of a month. With fewer, a few days
// of odd weather would decide the season.
pub const min_days = 20

// A dry threshold needs this many dates at or above it, and a curve of rain this many above that.
// With fewer, one storm that missed the garden could hide the next.
const min_rainy_days = 5

// Ranges are tested at this risk, and at least this percentage of them have to hold.
const tested_risk = 10
const min_percent_held = 60

// A day may have several entries, such as one for each hour.
pub data Entry { date: Date, sample: Sample }

// The sums of the absolute errors of the withheld samples, in thousandths, and how many there were.
pub data Errors { raw: i128, corrected: i128, samples: Size }

// The fields are read-only, so that `Trial.run` is the only source of a winner or a spread.
pub type Trial {
  pub readonly withheld_months: Set<YearMonth>,
  pub readonly learning_days: Size,
  pub readonly withheld_days: Size,

  // These are the winner's, or else the last candidate's. With too few days for a test, it's none.
  pub readonly errors: Errors? = none,
  pub readonly winner: Mapping? = none,

  // There's only a spread if enough of its ranges held. Rain's are never tested.
  pub readonly ranges_tested: Size = 0,
  pub readonly ranges_held: Size = 0,
  pub readonly spread: Spread? = none,
}

pub fn Trial.run(quantity: Quantity, entries: [Entry], storm_level: StormLevel? = none) -> Trial {
  proved require if quantity is :rain {
    every entry in entries { entry.sample.could_be_rain() }
  }

  spec chosen = months_to_withhold(entries.map(entry => entry.date.year_month()))
  spec inside = entries.filter(entry => chosen.has(entry.date.year_month()))
  spec outside = entries.filter(entry => not chosen.has(entry.date.year_month()))
  spec tested = inside.map(entry => entry.sample)
  spec has_enough = result.learning_days >= 20 and result.withheld_days >= 20

  claim identical(result.withheld_months, chosen)
  claim result.learning_days == count_days(outside) and result.withheld_days == count_days(inside)
  claim (result.errors is not none) == has_enough
  claim if result.errors is some(sums) {
    sums.raw == raw_error(tested) and sums.samples == tested.size
  }

  // A winner was learned from the other months alone, and beat the raw forecast on these.
  claim if result.winner is some(winner) {
    has_enough
      and beats_raw(winner, tested)
      and (winner.dry_threshold is not none) == (quantity is :rain)
      and winner.storm_level == storm_level
  }

  // However few the cold nights are among the rest, three of them are learned from.
  claim if quantity is :temperature and result.winner is some(winner) {
    winner.starts_at_third_lowest(outside.map(entry => entry.sample))
      and winner.keeps_frosts(outside.map(entry => entry.sample))
  }

  // With enough days, the first candidate that beats the raw forecast and the rest always wins.
  claim if result.errors is some(sums) {
    is_outcome(result.winner, sums, candidates(quantity, outside, storm_level), tested)
  }

  // Four storms that missed can't raise the threshold to their own height, and if they're all
  // that's above it, they don't change any amount.
  claim if result.winner is some(winner) and winner.dry_threshold is some(threshold) {
    days_reaching(outside, threshold) >= 5
  }

  claim if result.winner is some(winner) and winner.dry_threshold is some(threshold) {
    days_reaching(outside, threshold + 1) >= 5
      or every forecast: Amount { forecast <= threshold or winner.at(forecast) == forecast }
  }

  // A curve of rain beat the threshold alone too, as each would be applied.
  claim if result.winner is some(winner) and winner.dry_threshold is some(threshold) {
    winner.is_threshold_only()
      or beats(winner, Mapping.threshold_only(threshold).with_storm_level(storm_level), tested)
  }

  // No amount of rain is changed unless that helped on a withheld day that was forecast to be wet.
  claim if result.winner is some(winner) and winner.dry_threshold is some(threshold) {
    (any sample in tested { sample.forecast > threshold and is_improved(winner, sample) })
      or every forecast: Amount { forecast <= threshold or winner.at(forecast) == forecast }
  }

  // Drizzle never stays where removing it would have beaten the raw forecast.
  claim if has_enough and quantity is :rain and result.winner is none {
    Mapping.fit_rain(outside.map(entry => entry.sample)).dry_threshold is some(learned)
      and not beats_raw(
        Mapping.threshold_only(min(learned, threshold_ceiling(outside)))
          .with_storm_level(storm_level),
        tested,
      )
  }

  // The misses are those of the other months alone, and their ranges are tested on these.
  claim if has_enough and quantity is :temperature {
    is_range_test(result, Spread.learn(result.winner, outside.map(entry => entry.sample)), tested)
  } else {
    result.spread is none and result.ranges_tested == 0 and result.ranges_held == 0
  }

  withheld_months = months_to_withhold(entries.map(entry => entry.date.year_month()))
  withheld = entries.filter(entry => withheld_months.has(entry.date.year_month()))
  learning = entries.filter(entry => not withheld_months.has(entry.date.year_month()))
  prove identical(withheld_months, chosen)
  prove identical(withheld, inside)
  prove identical(learning, outside)
  untested = Trial {
    withheld_months,
    learning_days: count_days(learning),
    withheld_days: count_days(withheld),
  }

  if untested.learning_days < min_days or untested.withheld_days < min_days { return untested }

  // The winner isn't fitted again to the whole history, since that mapping would be untested.
  samples = withheld.map(entry => entry.sample)
  prove identical(samples, tested)
  (winner, errors) = try_in_turn(candidates(quantity, learning, storm_level), samples)
  proof only_wet_pairs_beat_the_threshold(winner, samples)
  if quantity is :rain { return Trial { ..untested, errors, winner } }

  learned = Spread.learn(winner, learning.map(entry => entry.sample))
  ranges_held = count_held(learned, winner, samples)
  has_passed = ranges_held * 100 >= samples.size * min_percent_held
  Trial {
    ..untested,
    errors,
    winner,
    ranges_tested: samples.size,
    ranges_held,
    spread: if has_passed { learned } else { none },
  }
}

// Says that a trial counted the ranges that held, and kept the spread just if 60% of them did.
spec fn is_range_test(trial: Trial, learned: Spread, samples: [Sample]) -> Bool {
  held = samples.count(sample => holds(learned, trial.winner, sample))
  trial.ranges_tested == samples.size
    and trial.ranges_held == held
    and identical(trial.spread, if held * 5 >= samples.size * 3 { some(learned) } else { none })
}

spec fn holds(learned: Spread, winner: Mapping?, sample: Sample) -> Bool {
  (low, high) = learned.range(middle_of(winner, sample.forecast), 10)
  not (sample.reading < low or sample.reading > high)
}

// Counts the samples whose reading is within the range of their forecast.
fn count_held(learned: Spread, winner: Mapping?, samples: [Sample]) -> Size {
  claim result == samples.count(sample => holds(learned, winner, sample))

  samples.count(sample => {
    (low, high) = learned.range(middle_of(winner, sample.forecast), tested_risk)
    low <= sample.reading <= high
  })
}

// Returns the mappings to try, in order. For rain, the last is the threshold alone.
fn candidates(quantity: Quantity, learning: [Entry], storm_level: StormLevel?) -> List<Mapping> {
  proved require count_days(learning) >= min_days
  proved require if quantity is :rain {
    every entry in learning { entry.sample.could_be_rain() }
  }

  claim if quantity is :temperature {
    identical(result, [
      Mapping.fit_temperature(learning.map(entry => entry.sample)).with_storm_level(storm_level),
    ])
  }

  claim if quantity is :rain { identical(result, rain_candidates(learning, storm_level)) }

  if quantity is :rain { return rain_candidates(learning, storm_level) }
  [Mapping.fit_temperature(learning.map(entry => entry.sample)).with_storm_level(storm_level)]
}

fn rain_candidates(learning: [Entry], storm_level: StormLevel?) -> List<Mapping> {
  proved require count_days(learning) >= min_rainy_days
  proved require every entry in learning { entry.sample.could_be_rain() }

  spec fitted = Mapping.fit_rain(learning.map(entry => entry.sample)).with_storm_level(storm_level)

  claim fitted.dry_threshold is some(threshold)
    and if days_reaching(learning, threshold + 1) >= 5 {
      identical(result, [fitted, Mapping.threshold_only(threshold).with_storm_level(storm_level)])
    } else {
      identical(result, [
        Mapping.threshold_only(threshold_ceiling(learning)).with_storm_level(storm_level),
      ])
    }

  whole = Mapping.fit_rain(learning.map(entry => entry.sample)).with_storm_level(storm_level)
  learned = whole.dry_threshold else panic("rain always has a threshold")
  ceiling = threshold_ceiling(learning)
  alone = Mapping.threshold_only(min(learned, ceiling)).with_storm_level(storm_level)
  if learned < ceiling { [whole, alone] } else { [alone] }
}

// Returns the fifth highest forecast. Each date counts once, at the highest of its own.
fn threshold_ceiling(entries: [Entry]) -> Amount {
  proved require count_days(entries) >= min_rainy_days

  claim every amount: Int { (days_reaching(entries, amount) >= 5) == (amount <= result) }
  claim any entry in entries { entry.sample.forecast == result }

  var highs = Map<Date, Amount>()
  for at, entry in entries {
    invariant are_daily_highs(highs, entries[..at])

    edit high = highs.get_or_insert(entry.date, entry.sample.forecast)
    high = max(high, entry.sample.forecast)
  }

  ranked = highs.values().sorted()
  proof highs_rank_the_days(highs, entries, ranked)
  ranked[ranked.size - min_rainy_days]
}

fn count_days(entries: [Entry]) -> Size { Set.of(entries.map(entry => entry.date)).size }

// Counts the dates that have a forecast of at least this amount.
spec fn days_reaching(entries: [Entry], amount: Int) -> Int {
  SpecSet.of(entries.filter(entry => entry.sample.forecast >= amount).map(entry => entry.date))
    .size()
}

pub spec fn beats_raw(candidate: Mapping, samples: [Sample]) -> Bool {
  corrected_error(candidate, samples) < raw_error(samples)
}

spec fn beats(candidate: Mapping, rival: Mapping, samples: [Sample]) -> Bool {
  corrected_error(candidate, samples) < corrected_error(rival, samples)
}

spec fn is_improved(candidate: Mapping, sample: Sample) -> Bool {
  (candidate.at(sample.forecast) - sample.reading).abs() < (sample.forecast - sample.reading).abs()
}

spec fn raw_error(samples: [Sample]) -> Int {
  samples.sum(sample => (sample.forecast - sample.reading).abs())
}

spec fn corrected_error(candidate: Mapping, samples: [Sample]) -> Int {
  samples.sum(sample => (candidate.at(sample.forecast) - sample.reading).abs())
}

// Returns the first mapping that beats both the raw forecast and those after it, with its errors.
// If none does, the errors are the last one's.
//
// Beating the raw forecast isn't enough, since a curve of rain could do that by its threshold.
fn try_in_turn(mappings: [Mapping], samples: [Sample]) -> (Mapping?, Errors) {
  proved require mappings.size > 0

  claim is_outcome(result.0, result.1, mappings, samples)
  claim result.1.raw == raw_error(samples) and result.1.samples == samples.size

  scores = mappings.map(candidate => measure(candidate, samples))
  for at, errors in scores {
    invariant every earlier in 0..at { not passes(mappings, earlier, samples) }

    beats_the_rest = scores[at + 1..].all(later => errors.corrected < later.corrected)
    prove passes(mappings, at, samples) == (errors.corrected < errors.raw and beats_the_rest)
    if errors.corrected < errors.raw and beats_the_rest { return (mappings[at], errors) }
  }

  (none, scores[scores.size - 1])
}

// Says that the winner is the first mapping to pass its test, and that the corrected error is its
// own, or the last mapping's if none did.
spec fn is_outcome(
  winner: Mapping?,
  errors: Errors,
  mappings: [Mapping],
  samples: [Sample],
) -> Bool {
  first = range_list(0, mappings.size).find_where(at => passes(mappings, at, samples))
  last_tried = mappings.get(first else mappings.size - 1) else return false
  identical(winner, if first is none { none } else { some(last_tried) })
    and errors.corrected == corrected_error(last_tried, samples)
}

spec fn passes(mappings: [Mapping], at: Int, samples: [Sample]) -> Bool {
  mappings.get(at) is some(candidate)
    and beats_raw(candidate, samples)
    and every later in at + 1..mappings.size { beats(candidate, mappings[later], samples) }
}

fn measure(candidate: Mapping, samples: [Sample]) -> Errors {
  claim result.raw == raw_error(samples) and result.samples == samples.size
  claim result.corrected == corrected_error(candidate, samples)

  var raw: i128 = 0, corrected: i128 = 0
  for sample in samples {
    raw += (sample.forecast - sample.reading).abs()
    corrected += (candidate.at(sample.forecast) - sample.reading).abs()
  }

  Errors { raw, corrected, samples: samples.size }
}
