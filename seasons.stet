// Which season a date is in, and which of a season's months are kept back for its test.

must not panic

import time { Date, YearMonth }

// The seasons are named by their months, so that they suit either hemisphere.
pub type Season = dec_to_feb | mar_to_may | jun_to_aug | sep_to_nov

pub fn Season.of(date: Date) -> Season {
  match date.month {
    3..=5 => :mar_to_may
    6..=8 => :jun_to_aug
    9..=11 => :sep_to_nov
    else => :dec_to_feb
  }
}

// Takes the month of each day in one season's history, and returns those to withhold, oldest first.
//
// Whole months are withheld because one day's weather is much like the next one's, so a test on
// scattered days would flatter the correction. It's every fourth month, since every third would be
// the same one each year. It starts from the second, so that two months are enough for a test.
pub fn months_to_withhold(months: [YearMonth]) -> Set<YearMonth> {
  in_order = Set.of(months).keys().sorted_by(month => (month.year, month.month))
  var withheld = Set<YearMonth>()
  for at in 1..in_order.size by 4 { withheld.add(in_order[at]) }
  withheld
}
