// Made-up weather for the tests, in which the truth is known.
import random
import time { Date }
import ../backyard { Pair }

pub fn date(year: time.Year, month: time.Month, day: time.Day) -> Date { Date { year, month, day } }

pub fn years(first: time.Year, last: time.Year) -> List<Date> {
  date(first, 1, 1).through(date(last, 12, 31))
}

// Each run is a number of days, with their forecast and their reading.
pub type Runs = List<(Size, F64, F64)>

// Returns one pair a day from the 1st of a month.
pub fn month_of(month: time.Month, runs: Runs, year: time.Year = 2026) -> List<Pair> {
  var pairs = List<Pair>()
  for (days, forecast, reading) in runs {
    for _ in 0..days {
      pairs.push(Pair { date: date(year, month, pairs.size + 1), forecast, reading })
    }
  }

  pairs
}

// Returns a month to learn from, and the next of its season, which is withheld.
pub fn two_months(first: time.Month, learning: Runs, withheld: Runs) -> List<Pair> {
  month_of(first, learning) + month_of(first + 1, withheld)
}

// Overnight lows in °C. Cold air pools in the hollow, so the colder the night, the worse the
// forecast.
pub fn frost_hollow(seed: Int, dates: [Date]) -> List<Pair> {
  var rng = random.new(seed), pairs = List<Pair>()
  for day in dates {
    forecast = 8.0 - 7.0 * (F64(day.day_of_year() - 15) / 58.1).cos() + 3.5 * rng.normal()
    reading = forecast - 1.5 - 0.3 * max(10.0 - forecast, 0.0) + 0.7 * rng.normal()
    pairs.push(Pair { date: day, forecast: forecast.round_to(1), reading: reading.round_to(1) })
  }

  pairs
}

// Daily rain in mm. Most dry days have a forecast of up to 1 mm, and wet days get less than theirs.
pub fn false_drizzle(seed: Int, dates: [Date]) -> List<Pair> {
  var rng = random.new(seed), pairs = List<Pair>()
  for day in dates {
    is_wet = rng.chance(0.3)
    rain = if is_wet { 0.2 - 5.0 * (1.0 - rng.float()).ln() } else { 0.0 }
    excess = if is_wet { 1.0 + rain * 0.4 * rng.float() } else { max(1.3 * rng.float() - 0.3, 0.0) }
    pairs.push(Pair { date: day, forecast: (rain + excess).round_to(1), reading: rain.round_to(1) })
  }

  pairs
}
