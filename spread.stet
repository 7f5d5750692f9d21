// How far one season's readings fell from their forecasts, and so what a new forecast may bring.

must not panic

import ./amounts { Amount }
import ./mapping { Mapping, Sample }

// The percentage of the outcomes that a range may leave out at each end.
pub type Risk = Int where 1 <= it <= 49

// These are in thousandths. They can be beyond an Amount's range, since a curve shifts a forecast.
pub type Middle = Int where -6_000_000 <= it <= 6_000_000
type Miss = Int where -8_000_000 <= it <= 8_000_000

// Returns a forecast as the season's winner corrects it, or as it is if there's no winner.
pub fn middle_of(winner: Mapping?, forecast: Amount) -> Middle {
  applied = winner else return forecast
  applied.at(forecast)
}

// A forecast's outcomes are its middle plus each of these misses.
pub type Spread { pub readonly misses: List<Miss> }
  claim @misses.size > 0 and @misses.is_sorted()

pub fn Spread.learn(winner: Mapping?, samples: [Sample]) -> Spread {
  proved require samples.size > 0

  var misses = samples.map(sample => Miss(sample.reading - middle_of(winner, sample.forecast)))
  misses.sort()
  Spread { misses }
}

// Returns the share of the outcomes that are at or below the level.
pub fn Spread.chance(self, middle: Middle, level: Amount) -> F64 {
  F64(@misses.partition_point(miss => middle + miss <= level)) / F64(@misses.size)
}

// Returns the lowest and the highest outcomes that remain when the risk is cut from each end.
pub fn Spread.range(self, middle: Middle, risk: Risk) -> (Int, Int) {
  left_out = @misses.size * risk / 100
  (middle + @misses[left_out], middle + @misses[@misses.size - 1 - left_out])
}
