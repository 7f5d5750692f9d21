// Learns one season's mappings, and keeps the best on withheld months if it beats the raw forecast.
// For temperatures it also learns the misses, and keeps them if their ranges hold on those months.

must not panic

part trial/candidates, trial/scores, trial/ranges, proofs/trial

import time { Date, YearMonth }
import ./amounts { Amount, Quantity }
import ./curve
import ./mapping { Mapping, Sample, StormLevel }
import ./seasons { months_to_withhold }
import ./spread { Spread, middle_of }

// Learning and testing each need this many days, which is most of a month. With fewer, a few days
// of odd weather would decide the season.
const min_days = 20

// A day may have several entries, such as one for each hour.
pub data Entry { date: Date, sample: Sample }

// The fields are read-only, so that `Trial.run` is the only source of a winner or a spread.
pub type Trial {
  pub readonly withheld_months: Set<YearMonth>,
  pub readonly learning_days: Size,
  pub readonly withheld_days: Size,

  // These are the winner's, or else the last candidate's. With too few days for a test, it's none.
  pub readonly errors: Errors? = none,
  pub readonly winner: Mapping? = none,

  // There's only a spread if enough of its ranges held. Rain's are never tested.
  pub readonly ranges_tested: Size = 0,
  pub readonly ranges_held: Size = 0,
  pub readonly spread: Spread? = none,
}

pub fn Trial.run(quantity: Quantity, entries: [Entry], storm_level: StormLevel? = none) -> Trial {
  proved require if quantity is :rain {
    every entry in entries { entry.sample.could_be_rain() }
  }

  spec chosen = months_to_withhold(entries.map(entry => entry.date.year_month()))
  spec inside = entries.filter(entry => chosen.has(entry.date.year_month()))
  spec outside = entries.filter(entry => not chosen.has(entry.date.year_month()))
  spec tested = inside.map(entry => entry.sample)
  spec has_enough = result.learning_days >= 20 and result.withheld_days >= 20

  claim identical(result.withheld_months, chosen)
  claim result.learning_days == count_days(outside) and result.withheld_days == count_days(inside)
  claim (result.errors is not none) == has_enough
  claim if result.errors is some(sums) {
    sums.raw == raw_error(tested) and sums.samples == tested.size
  }

  // A winner was learned from the other months alone, and beat the raw forecast on these.
  claim if result.winner is some(winner) {
    has_enough
      and beats_raw(winner, tested)
      and (winner.dry_threshold is not none) == (quantity is :rain)
      and winner.storm_level == storm_level
  }

  // However few the cold nights are among the rest, three of them are learned from.
  claim if quantity is :temperature and result.winner is some(winner) {
    winner.starts_at_third_lowest(outside.map(entry => entry.sample))
      and winner.keeps_frosts(outside.map(entry => entry.sample))
  }

  // With enough days, the first candidate that beats the raw forecast and the rest always wins.
  claim if result.errors is some(sums) {
    is_outcome(result.winner, sums, candidates(quantity, outside, storm_level), tested)
  }

  // Four storms that missed can't raise the threshold to their own height, and if they're all
  // that's above it, they don't change any amount.
  claim if result.winner is some(winner) and winner.dry_threshold is some(threshold) {
    days_reaching(outside, threshold) >= 5
  }

  claim if result.winner is some(winner) and winner.dry_threshold is some(threshold) {
    days_reaching(outside, threshold + 1) >= 5
      or every forecast: Amount { forecast <= threshold or winner.at(forecast) == forecast }
  }

  // A curve of rain beat the threshold alone too, as each would be applied.
  claim if result.winner is some(winner) and winner.dry_threshold is some(threshold) {
    winner.is_threshold_only()
      or beats(winner, Mapping.threshold_only(threshold).with_storm_level(storm_level), tested)
  }

  // No amount of rain is changed unless that helped on a withheld day that was forecast to be wet.
  claim if result.winner is some(winner) and winner.dry_threshold is some(threshold) {
    (any sample in tested { sample.forecast > threshold and is_improved(winner, sample) })
      or every forecast: Amount { forecast <= threshold or winner.at(forecast) == forecast }
  }

  // Drizzle never stays where removing it would have beaten the raw forecast.
  claim if has_enough and quantity is :rain and result.winner is none {
    Mapping.fit_rain(outside.map(entry => entry.sample)).dry_threshold is some(learned)
      and not beats_raw(
        Mapping.threshold_only(min(learned, threshold_ceiling(outside)))
          .with_storm_level(storm_level),
        tested,
      )
  }

  // The misses are those of the other months alone, and their ranges are tested on these.
  claim if has_enough and quantity is :temperature {
    is_range_test(result, Spread.learn(result.winner, outside.map(entry => entry.sample)), tested)
  } else {
    result.spread is none and result.ranges_tested == 0 and result.ranges_held == 0
  }

  withheld_months = months_to_withhold(entries.map(entry => entry.date.year_month()))
  withheld = entries.filter(entry => withheld_months.has(entry.date.year_month()))
  learning = entries.filter(entry => not withheld_months.has(entry.date.year_month()))
  prove identical(withheld_months, chosen)
  prove identical(withheld, inside)
  prove identical(learning, outside)
  untested = Trial {
    withheld_months,
    learning_days: count_days(learning),
    withheld_days: count_days(withheld),
  }

  if untested.learning_days < min_days or untested.withheld_days < min_days { return untested }

  // The winner isn't fitted again to the whole history, since that mapping would be untested.
  samples = withheld.map(entry => entry.sample)
  prove identical(samples, tested)
  (winner, errors) = pick_winner(candidates(quantity, learning, storm_level), samples)
  proof only_wet_pairs_beat_the_threshold(winner, samples)
  if quantity is :rain { return Trial { ..untested, errors, winner } }

  learned = Spread.learn(winner, learning.map(entry => entry.sample))
  ranges_held = count_held(learned, winner, samples)
  has_passed = ranges_held * 100 >= samples.size * min_percent_held
  Trial {
    ..untested,
    errors,
    winner,
    ranges_tested: samples.size,
    ranges_held,
    spread: if has_passed { learned } else { none },
  }
}

fn count_days(entries: [Entry]) -> Size { Set.of(entries.map(entry => entry.date)).size }
