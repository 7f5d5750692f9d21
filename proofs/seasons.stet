// Lemmas for the claims on which months are withheld.
part of seasons

proof fn position_counts_earlier_months(months: [YearMonth], at: Int) {
  require is_oldest_first(months) and 0 <= at < months.size

  claim count_before(months, months[at]) == at

  prove count_before(months[..at], months[at]) == at
}

proof fn every_fourth_month(months: [YearMonth], picked: [YearMonth]) {
  require is_oldest_first(months) and picked.size == (months.size + 2) / 4
  require every i, month in picked { month == months[4 * i + 1] }

  claim is_oldest_first(picked)
  claim every month: YearMonth {
    picked.has(month) == (months.has(month) and count_before(months, month) % 4 == 1)
  }

  prove every i, month in picked { months.has(month) and count_before(months, month) % 4 == 1 } by {
    position_counts_earlier_months(months, 4 * i + 1)
  }

  prove every at, month in months {
    if count_before(months, month) % 4 == 1 { picked.has(month) }
  } by {
    position_counts_earlier_months(months, at)
  }
}
