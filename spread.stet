// How far one season's readings fell from their forecasts, and so what a new forecast may bring.

must not panic

part proofs/spread

import ./amounts { Amount }
import ./mapping { Mapping, Sample }

// The percentage of the outcomes that a range may leave out at each end.
pub type Risk = Int where 1 <= it <= 49

// These are in thousandths. They can be beyond an Amount's range, since a curve shifts a forecast.
pub type Middle = Int where -6_000_000 <= it <= 6_000_000
type Miss = Int where -8_000_000 <= it <= 8_000_000

// Returns a forecast as the season's winner corrects it, or as it is if there's no winner.
pub fn middle_of(winner: Mapping?, forecast: Amount) -> Middle {
  claim result == if winner is some(applied) { applied.at(forecast) } else { forecast }

  applied = winner else return forecast
  applied.at(forecast)
}

// A forecast's outcomes are its middle plus each of these misses.
pub type Spread { pub readonly misses: List<Miss> }
  claim @misses.size > 0 and @misses.is_sorted()

pub fn Spread.learn(winner: Mapping?, samples: [Sample]) -> Spread {
  proved require samples.size > 0

  claim is_permutation(result.misses, samples.map(sample => miss_of(winner, sample)))

  Spread { misses: samples.map(sample => miss_of(winner, sample)).sorted() }
}

fn miss_of(winner: Mapping?, sample: Sample) -> Miss {
  claim middle_of(winner, sample.forecast) + result == sample.reading

  sample.reading - middle_of(winner, sample.forecast)
}

// Counts the outcomes that are at or below the level.
pub spec fn Spread.count_up_to(self, middle: Int, level: Int) -> Int {
  @misses.count(miss => middle + miss <= level)
}

// Returns the share of the outcomes that are at or below the level.
pub fn Spread.chance(self, middle: Middle, level: Amount) -> F64 {
  claim identical(result, F64(@count_up_to(middle, level)) / F64(@misses.size))
  claim 0.0 <= result <= 1.0

  // No outcome is ever rounded away.
  claim (result == 0.0) == @misses.all(miss => middle + miss > level)
  claim (result == 1.0) == @misses.all(miss => middle + miss <= level)

  proof low_outcomes_come_first(self, middle, level)
  F64(@misses.partition_point(miss => middle + miss <= level)) / F64(@misses.size)
}

// Returns the lowest and the highest outcomes that remain when the risk is cut from each end.
pub fn Spread.range(self, middle: Middle, risk: Risk) -> (Int, Int) {
  spec n = @misses.size
  spec k = n * risk / 100

  // Each end is an outcome. At most k lie beyond it, and it's the last of which that's true.
  claim @count_up_to(middle, result.0 - 1) <= k < @count_up_to(middle, result.0)
  claim n - @count_up_to(middle, result.1) <= k < n - @count_up_to(middle, result.1 - 1)
  claim result.0 <= result.1

  left_out = @misses.size * risk / 100
  low = middle + @misses[left_out]
  high = middle + @misses[@misses.size - 1 - left_out]
  proof low_outcomes_come_first(self, middle, low - 1)
  proof low_outcomes_come_first(self, middle, low)
  proof low_outcomes_come_first(self, middle, high - 1)
  proof low_outcomes_come_first(self, middle, high)
  (low, high)
}
