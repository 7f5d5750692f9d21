// Learns one season's mappings, and keeps the best on withheld months if it beats the raw forecast.
// For temperatures it also learns the misses, and keeps them if their ranges hold on those months.

must not panic

part trial/candidates, trial/scores, trial/ranges, trial/rules, proofs/trial

import time { Date, YearMonth }
import ./amounts { Amount, Quantity }
import ./curve
import ./mapping { Mapping, Sample, StormLevel }
import ./split { Entry, Split, could_be_rain, count_days, samples_of }
import ./spread { Spread, middle_of }

// Learning and testing each need this many days, which is most of a month. With fewer, a few days
// of odd weather would decide the season.
const min_days = 20

// The fields are read-only, so that `Trial.run` is the only source of a winner or a spread.
pub type Trial {
  pub readonly withheld_months: Set<YearMonth>,
  pub readonly learning_days: Size,
  pub readonly withheld_days: Size,

  // These are the winner's, or else the last candidate's. With too few days for a test, it's none.
  pub readonly errors: Errors? = none,
  pub readonly winner: Mapping? = none,

  // There's only a spread if enough of its ranges held. Rain's are never tested.
  pub readonly ranges_tested: Size = 0,
  pub readonly ranges_held: Size = 0,
  pub readonly spread: Spread? = none,
}

// These claims say how a trial is decided. What follows from that is in trial/rules.stet.
pub fn Trial.run(quantity: Quantity, split: Split, storm_level: StormLevel? = none) -> Trial {
  proved require if quantity is :rain { could_be_rain(split.learning) }

  spec has_enough = result.learning_days >= 20 and result.withheld_days >= 20

  claim identical(result.withheld_months, split.withheld_months)
    and result.learning_days == count_days(split.learning)
    and result.withheld_days == count_days(split.withheld)
  claim (result.errors is not none) == has_enough

  // The candidates come from the learning months alone, and are scored on the withheld ones.
  claim if result.errors is some(errors) {
    is_outcome(
      result.winner,
      errors,
      candidates(quantity, split.learning, storm_level),
      samples_of(split.withheld),
    )
  }

  claim if result.winner is some(winner) {
    has_enough
      and beats_raw(winner, samples_of(split.withheld))
      and (winner.dry_threshold is not none) == (quantity is :rain)
      and winner.storm_level == storm_level
  }

  claim if has_enough and quantity is :temperature {
    is_range_test(result, samples_of(split.learning), samples_of(split.withheld))
  } else {
    result.spread is none and result.ranges_tested == 0 and result.ranges_held == 0
  }

  untested = Trial {
    withheld_months: split.withheld_months,
    learning_days: count_days(split.learning),
    withheld_days: count_days(split.withheld),
  }

  if untested.learning_days < min_days or untested.withheld_days < min_days { return untested }

  // The winner isn't fitted again to the whole history, since that mapping would be untested.
  withheld = samples_of(split.withheld)
  (winner, errors) = pick_winner(candidates(quantity, split.learning, storm_level), withheld)
  scored = Trial { ..untested, errors, winner }
  if quantity is :rain { return scored }
  scored.with_range_test(samples_of(split.learning), withheld)
}
