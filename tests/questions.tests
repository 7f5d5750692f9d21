// Tests of the two questions about a temperature: its chance of reaching a level, and its range.
import ../backyard { Correction, LikelyRange, Pair }
import ../seasons { Season }
import ./helpers { applied, applied_on, april_10, chances_on, ranges_on, spring }
import ./weather { Runs, date, frost_hollow, two_months, years }

// A month of forecasts of 5, which are corrected to 2, and then miss by -5 to 3.
const scattered: Runs = [
  (3, 5.0, -3.0),
  (6, 5.0, 0.0),
  (12, 5.0, 2.0),
  (6, 5.0, 3.0),
  (3, 5.0, 5.0),
]

fn usual_spring() -> Correction { spring(scattered, scattered) }

fn spring_with_frosts(days: Size) -> Correction {
  spring(scattered, [(30 - days, 5.0, 2.0), (days, 5.0, -3.0)])
}

fn uncorrected_spring() -> Correction {
  spring([(15, 0.0, -2.0), (15, 10.0, 12.0)], [(30, 5.0, 5.0)])
}

fn spring_with_a_repeated_date() -> Correction {
  repeat = Pair { date: date(2026, 3, 30), forecast: 5.0, reading: -3.0 }
  Correction.learn(:temperature, two_months(3, scattered, scattered) + List.filled(10, repeat))
}

fn spring_without_misses() -> Correction {
  runs: Runs = [(15, 0.0, -4.0), (15, 10.0, 10.0)]
  spring(runs, runs)
}

fn rainy_spring() -> Correction {
  Correction.learn(:rain, two_months(3, [(30, 5.0, 2.0)], [(30, 5.0, 2.0)]))
}

// Returns whether a season passed, how many pairs held, and how many were tested.
fn score(correction: Correction, season: Season = :mar_to_may) -> (Bool, Int, Int) {
  report = correction.report(season)
  (report.ranges_passed, report.ranges_held, report.ranges_tested)
}

test "a report says how many ranges held, ends included" {
  expect score(usual_spring()) == (true, 24, 30)
  expect score(spring_with_a_repeated_date()) == (true, 27, 30)
  expect score(spring_without_misses()) == (true, 30, 30)
  expect score(usual_spring(), :jun_to_aug) == (false, 0, 0)
}

test "a season passes with 60%, and one that fails is still corrected" {
  expect score(spring_with_frosts(12)) == (true, 18, 30)
  failed = spring_with_frosts(13)
  expect score(failed) == (false, 17, 30)
  expect applied_on(failed, april_10, [5.0]) == [2.0]
}

test "a season may pass though its correction is no better" {
  expect uncorrected_spring().report(:mar_to_may).verdict == :no_better
  expect score(uncorrected_spring()) == (true, 30, 30)
}

test "a reading is rounded to thousandths before it's compared with its range" {
  april: Runs = [(20, 5.0, -0.0004), (4, 5.0, 3.0004), (6, 5.0, 3.0006)]
  expect score(spring(scattered, april)) == (true, 24, 30)
}

test "a chance is the share of the outcomes at or below the level" {
  expect chances_on(usual_spring(), april_10, [0.0, 3.0, 5.0, 5.001, 8.0, 8.001])
    == [1.0, 0.7, 0.3, 0.1, 0.1, 0.0]
  expect chances_on(usual_spring(), april_10, [5.0], -3.0) == [0.1]
}

test "a chance is unknown in a season that failed, or has too little history" {
  expect usual_spring().chances([date(2027, 5, 31), date(2027, 6, 1)], [5.0, 5.0], 0.0)
    == [0.3, none]
  expect chances_on(spring_with_frosts(13), april_10, [5.0]) == [none]
}

test "a chance counts every learning pair, and no withheld one" {
  expect chances_on(spring_with_a_repeated_date(), april_10, [5.0]) == [0.475]
  expect chances_on(spring_with_frosts(12), april_10, [5.0]) == [0.3]
}

test "a chance starts from the corrected forecast, or the raw one if that was no worse" {
  expect chances_on(spring_without_misses(), april_10, [2.857, 2.858]) == [1.0, 0.0]
  expect chances_on(uncorrected_spring(), april_10, [1.0]) == [0.5]
}

test "a level and an uncorrected forecast are rounded to the nearest thousandth" {
  expect chances_on(usual_spring(), april_10, [5.0], -0.0004) == [0.3]
  expect chances_on(usual_spring(), april_10, [5.0], -0.0006) == [0.1]
  expect chances_on(uncorrected_spring(), april_10, [2.0004, 2.0006]) == [0.5, 0.0]
}

test "a level has to be from -95 to 200, even with empty lists" {
  expect chances_on(usual_spring(), april_10, [5.0], -95.0) == [0.0]
  expect chances_on(usual_spring(), april_10, [5.0], 200.0) == [1.0]
  level = each(-95.001, -95.0001, 200.0001, 200.001, F64.nan(), F64.infinity())
  expect chances_on(usual_spring(), april_10, List.filled(each(0, 1), 5.0), level) fails :bad_level
}

test "a chance is refused for bad forecasts, even in a season that hasn't passed" {
  correction = spring_with_frosts(each(12, 13))
  expect chances_on(correction, april_10, [
    5.0,
    each(-99.9, 200.001, F64.nan()),
  ]) fails :bad_forecast(1)
  expect correction.chances(List.filled(each(0, 2), april_10), [5.0], 0.0) fails :sizes_differ
  expect chances_on(correction, april_10, []).is_empty()
}

test "a correction of rain gives no chance, whatever else is wrong" {
  expect score(rainy_spring()) == (false, 0, 0)
  forecasts = List.filled(each(0, 1), each(5.0, -5.0))
  expect chances_on(rainy_spring(), april_10, forecasts, each(0.0, -3.0)) fails :not_temperature
}

fn between(low: F64, high: F64) -> LikelyRange? { LikelyRange { low, high } }

test "a range leaves out its risk at each end, and has no limit" {
  expect ranges_on(usual_spring(), april_10, [5.0, -95.0])
    == [between(0.0, 3.0), between(-100.0, -97.0)]
  expect ranges_on(usual_spring(), april_10, [5.0], each(1, 9)) == [between(-3.0, 5.0)]
  expect ranges_on(usual_spring(), april_10, [5.0], 49) == [between(2.0, 2.0)]
}

test "a range is unknown in a season that failed, or has too little history" {
  expect usual_spring().ranges([date(2027, 5, 31), date(2027, 6, 1)], [5.0, 5.0], 10)
    == [between(0.0, 3.0), none]
  expect ranges_on(spring_with_frosts(13), april_10, [5.0]) == [none]
}

test "a range counts every learning pair, and no withheld one" {
  expect ranges_on(spring_with_a_repeated_date(), april_10, [5.0]) == [between(-3.0, 3.0)]
  expect ranges_on(spring_with_frosts(12), april_10, [5.0]) == [between(0.0, 3.0)]
}

test "a range starts from the corrected forecast, or the raw one if that was no worse" {
  expect ranges_on(spring_without_misses(), april_10, [5.0]) == [between(3.0, 3.0)]
  expect ranges_on(uncorrected_spring(), april_10, [1.0]) == [between(-1.0, 3.0)]
}

test "a range needn't lie on both sides of the middle" {
  correction = spring([(20, 5.0, 1.0), (10, 5.0, 4.0)], [(30, 5.0, 4.0)])
  expect correction.report(:mar_to_may).verdict == :no_better
  expect ranges_on(correction, april_10, [5.0]) == [between(1.0, 4.0)]
}

test "the furthest accepted values give an exact range" {
  (forecast, reading, expected) = each((-95.0, 200.0, 495.0), (200.0, -95.0, -390.0))
  correction = spring([(30, forecast, reading)], [(30, forecast, reading)])
  expect ranges_on(correction, april_10, [reading], each(1, 49)) == [between(expected, expected)]
}

test "a risk has to be from 1 to 49, even with empty lists" {
  risk = each(0, 50, -1, 266, Int.min_value(), Int.max_value())
  expect ranges_on(usual_spring(), april_10, List.filled(each(0, 1), 5.0), risk) fails :bad_risk
}

test "a range is refused for bad forecasts, even in a season that hasn't passed" {
  correction = spring_with_frosts(each(12, 13))
  expect ranges_on(correction, april_10, [
    5.0,
    each(-99.9, 200.001, F64.nan()),
  ]) fails :bad_forecast(1)
  expect correction.ranges(List.filled(each(0, 2), april_10), [5.0], 10) fails :sizes_differ
  expect ranges_on(correction, april_10, []).is_empty()
}

test "a correction of rain gives no range, whatever else is wrong" {
  forecasts = List.filled(each(0, 1), each(5.0, -5.0))
  expect ranges_on(rainy_spring(), april_10, forecasts, each(10, 0)) fails :not_temperature
}

test "in °F, frost is a level of 32" {
  runs: Runs = [(10, 36.0, 30.0), (10, 36.0, 32.0), (10, 36.0, 34.0)]
  correction = spring(runs, runs)
  forecasts = [36.0, 38.0, 38.001]
  expect applied_on(correction, april_10, forecasts) == [32.0, 34.0, 34.001]
  expect chances_on(correction, april_10, forecasts, 32.0) == [20.0 / 30.0, 10.0 / 30.0, 0.0]
  expect ranges_on(correction, april_10, [36.0]) == [between(30.0, 34.0)]
}

test "a forecast that's already corrected is taken for a raw one, with no error" {
  correction = spring([(30, -2.0, 1.0)], [(30, -2.0, 1.0)])
  expect chances_on(correction, april_10, [-4.0]) == [1.0]
  corrected = applied_on(correction, april_10, [-4.0])
  expect corrected == [-1.0]
  expect chances_on(correction, april_10, corrected) == [0.0]
  expect applied_on(correction, april_10, corrected) == [2.0]
}

test "it warns of frosts that the corrected low missed, in years that it never saw" {
  correction = Correction.learn(:temperature, frost_hollow(each(0..5), years(2020, 2022)))
  nights = frost_hollow(9, years(2023, 2032))
  (dates, forecasts) = (nights.map(pair => pair.date), nights.map(pair => pair.forecast))
  lows = applied(correction, dates, forecasts)
  var surprises = 0, warned = 0, expected_frosts = 0.0
  for at, answer in correction.chances(dates, forecasts, 0.0) {
    chance = answer else panic("every season should pass")
    expected_frosts += chance
    if lows[at] > 0.0 and nights[at].reading <= 0.0 {
      surprises += 1
      if chance >= 0.05 { warned += 1 }
    }
  }

  expect surprises >= 20 and warned > surprises * 3 / 4
  expect (expected_frosts / F64(nights.count(pair => pair.reading <= 0.0)) - 1.0).abs() < 0.1
}

test "about 80% of the nights are in range at a risk of 10, in years that it never saw" {
  correction = Correction.learn(:temperature, frost_hollow(each(0..5), years(2020, 2022)))
  nights = frost_hollow(9, years(2023, 2032))
  held = nights.count(night => {
    correction.ranges([night.date], [night.forecast], 10) is [some(range)]
      and range.low <= night.reading <= range.high
  })

  expect 75 <= held * 100 / nights.size < 85
}
