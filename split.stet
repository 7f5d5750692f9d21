// One season's history, split into the months that it learns from and the months that test it.

must not panic

import time { Date, YearMonth }
import ./mapping { Sample }
import ./seasons { months_to_withhold }

// A day may have several entries, such as one for each hour.
pub data Entry { date: Date, sample: Sample }

// The fields are read-only, so that no entry can be on both sides.
pub type Split {
  pub readonly withheld_months: Set<YearMonth>,
  pub readonly learning: List<Entry>,
  pub readonly withheld: List<Entry>,
}

pub fn Split.of(entries: [Entry]) -> Split {
  claim identical(
    result.withheld_months,
    months_to_withhold(entries.map(entry => entry.date.year_month())),
  )
  claim result.learning
    == entries.filter(entry => not result.withheld_months.has(entry.date.year_month()))
  claim result.withheld
    == entries.filter(entry => result.withheld_months.has(entry.date.year_month()))

  withheld_months = months_to_withhold(entries.map(entry => entry.date.year_month()))
  learning = entries.filter(entry => not withheld_months.has(entry.date.year_month()))
  withheld = entries.filter(entry => withheld_months.has(entry.date.year_month()))
  Split { withheld_months, learning, withheld }
}

pub fn samples_of(entries: [Entry]) -> List<Sample> {
  // A trial's claims call this too, so they wouldn't notice a slip in it.
  claim result.size == entries.size and every at, entry in entries { result[at] == entry.sample }

  entries.map(entry => entry.sample)
}

pub fn count_days(entries: [Entry]) -> Size { Set.of(entries.map(entry => entry.date)).size }

pub spec fn could_be_rain(entries: [Entry]) -> Bool {
  every entry in entries { entry.sample.could_be_rain() }
}
