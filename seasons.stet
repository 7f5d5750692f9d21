// Which season a date is in, and which of a season's months are kept back for its test.

must not panic

part proofs/seasons

import time { Date, YearMonth }

// The seasons are named by their months, so that they suit either hemisphere.
pub type Season = dec_to_feb | mar_to_may | jun_to_aug | sep_to_nov

pub fn Season.of(date: Date) -> Season {
  claim Int(result) == date.month % 12 / 3

  match date.month {
    3..=5 => :mar_to_may
    6..=8 => :jun_to_aug
    9..=11 => :sep_to_nov
    else => :dec_to_feb
  }
}

// Takes the month of each pair in one season's history, and returns those to withhold, oldest
// first.
//
// Whole months are withheld because one day's weather is much like the next one's, so a test on
// scattered days would flatter the correction. It's every fourth month, since every third would be
// the same one each year. It starts from the second, so that two months are enough for a test.
pub fn months_to_withhold(months: [YearMonth]) -> Set<YearMonth> {
  spec distinct = Set.of(months).keys()

  claim every month: YearMonth {
    result.has(month) == (months.has(month) and count_before(distinct, month) % 4 == 1)
  }

  claim is_oldest_first(result.keys())

  // Two months are enough for a test, and at least half are left to learn from.
  claim (result.size > 0) == (distinct.size >= 2) and result.size * 2 <= distinct.size

  in_order = Set.of(months).keys().sorted_by(month => (month.year, month.month))
  prove is_oldest_first(in_order)
  var withheld = Set<YearMonth>()
  for at in 1..in_order.size by 4 {
    invariant at == 4 * withheld.size + 1
    invariant every i, month in withheld.keys() { month == in_order[4 * i + 1] }

    prove not withheld.has(in_order[at])
    withheld.add(in_order[at])
  }

  proof every_fourth_month(in_order, withheld.keys())
  prove every month: YearMonth { in_order.has(month) == months.has(month) }
  prove every month: YearMonth {
    count_before(distinct, month) == count_before(in_order, month)
  }

  prove every month: YearMonth { withheld.keys().has(month) == withheld.has(month) }
  withheld
}

spec fn is_before(a: YearMonth, b: YearMonth) -> Bool {
  a.year * 12 + a.month < b.year * 12 + b.month
}

spec fn count_before(months: [YearMonth], month: YearMonth) -> Int {
  months.count(other => is_before(other, month))
}

spec fn is_oldest_first(months: [YearMonth]) -> Bool {
  every j in 0..months.size {
    every i in 0..j { is_before(months[i], months[j]) }
  }
}
