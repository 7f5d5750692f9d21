// Learns one season's mapping, and keeps it only if it beats the raw forecast on withheld months.

must not panic

import time { YearMonth }
import ./amounts { Quantity }
import ./mapping { Mapping, Sample }
import ./seasons { months_to_withhold }

// Learning and testing each need this many days, which is most of a month. With fewer, a few days
// of odd weather would decide the season.
pub const min_days = 20

pub data Day { month: YearMonth, sample: Sample }

// The sums of the absolute errors on the withheld days, in thousandths.
pub data Errors { raw: i128, corrected: i128 }

// The fields are read-only, so that `Trial.run` is the only source of a winner.
pub type Trial {
  pub readonly withheld_months: Set<YearMonth>,
  pub readonly learning_days: Size,
  pub readonly withheld_days: Size,

  // This is none if there were too few days for a test.
  pub readonly errors: Errors? = none,
  pub readonly winner: Mapping? = none,
}

pub fn Trial.run(quantity: Quantity, days: [Day]) -> Trial {
  proved require if quantity is :rain {
    every day in days { day.sample.could_be_rain() }
  }

  spec chosen = months_to_withhold(days.map(day => day.month))
  spec tested = days.filter(day => chosen.has(day.month)).map(day => day.sample)
  spec others = days.filter(day => not chosen.has(day.month)).map(day => day.sample)

  claim identical(result.withheld_months, chosen)
  claim result.learning_days == others.size and result.withheld_days == tested.size
  claim (result.errors is not none) == (others.size >= 20 and tested.size >= 20)
  claim if result.errors is some(sums) {
    sums.raw == raw_error(tested)
      and sums.corrected == corrected_error(Mapping.fit(quantity, others), tested)
  }

  // A winner was learned from the other months alone, and beat the raw forecast on these.
  claim if result.winner is some(winner) {
    identical(winner, Mapping.fit(quantity, others))
      and beats_raw(winner, tested)
      and (winner.dry_threshold is not none) == (quantity is :rain)
  }

  // With enough days, a mapping that beats the raw forecast always wins.
  claim (result.winner is not none)
    == (others.size >= 20
      and tested.size >= 20
      and beats_raw(Mapping.fit(quantity, others), tested))

  withheld_months = months_to_withhold(days.map(day => day.month))
  withheld = days.filter(day => withheld_months.has(day.month)).map(day => day.sample)
  learning = days.filter(day => not withheld_months.has(day.month)).map(day => day.sample)
  prove identical(withheld_months, chosen)
  prove identical(withheld, tested)
  prove identical(learning, others)
  untested = Trial { withheld_months, learning_days: learning.size, withheld_days: withheld.size }
  if learning.size < min_days or withheld.size < min_days { return untested }

  // The winner isn't fitted again to the whole history, since that mapping would be untested.
  candidate = Mapping.fit(quantity, learning)
  errors = measure(candidate, withheld)
  Trial { ..untested, errors, winner: if errors.corrected < errors.raw { candidate } else { none } }
}

pub spec fn beats_raw(candidate: Mapping, samples: [Sample]) -> Bool {
  corrected_error(candidate, samples) < raw_error(samples)
}

spec fn raw_error(samples: [Sample]) -> Int {
  samples.sum(sample => (sample.forecast - sample.reading).abs())
}

spec fn corrected_error(candidate: Mapping, samples: [Sample]) -> Int {
  samples.sum(sample => (candidate.at(sample.forecast) - sample.reading).abs())
}

fn measure(candidate: Mapping, samples: [Sample]) -> Errors {
  claim result.raw == raw_error(samples)
  claim result.corrected == corrected_error(candidate, samples)

  var raw: i128 = 0, corrected: i128 = 0
  for sample in samples {
    raw += (sample.forecast - sample.reading).abs()
    corrected += (candidate.at(sample.forecast) - sample.reading).abs()
  }

  Errors { raw, corrected }
}
