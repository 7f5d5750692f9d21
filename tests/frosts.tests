// The cold end of a season's curve, where there are only a few nights to learn from.
import time
import ../backyard { Correction, LikelyRange, Pair }
import ./helpers { applied_on, april_10, chances_on, mean_error, ranges_on, spring }
import ./weather { Runs, date, month_of, two_months }

const mild: Runs = [(30, 10.0, 9.0)]

// Returns the same history for each of these years.
fn every_year(first: time.Year, last: time.Year, history: [Pair]) -> List<Pair> {
  var pairs = List<Pair>()
  for year in first..=last {
    for pair in history {
      pairs.push(Pair { ..pair, date: date(year, pair.date.month, pair.date.day) })
    }
  }

  pairs
}

test "a frost that was forecast, and came every time, is still a frost" {
  runs: Runs = [(3, -1.0, -2.0), (27, 10.0, 12.0)]
  correction =
    Correction.learn(:temperature, month_of(3, runs) + month_of(4, runs) + month_of(5, runs))
  expect applied_on(correction, april_10, [-3.0, -1.0, 4.5, 10.0]) == [-4.0, -2.0, 5.0, 12.0]
  expect chances_on(correction, april_10, [-1.0]) == [1.0]
  expect ranges_on(correction, april_10, [-1.0]) == [LikelyRange { low: -2.0, high: -2.0 }]
  report = correction.report(:mar_to_may)
  expect report.verdict == :applied and report.raw_error == 1.9 and report.corrected_error == 0.0
}

test "a hollow that only shows on two nights a year is learned from ten years" {
  year = month_of(3, [(2, 3.0, -2.0), (28, 10.0, 9.0)]) + month_of(4, mild) + month_of(5, mild)
  correction = Correction.learn(:temperature, every_year(2017, 2026, year))
  expect applied_on(correction, april_10, [3.0, 10.0]) == [-2.0, 9.0]
  expect chances_on(correction, april_10, [3.0, 10.0]) == [1.0, 0.0]
}

test "three cold nights are learned from, and two are missed" {
  (nights, expected) = each((3, -2.0), (2, 2.0))
  correction = spring([(nights, 3.0, -2.0), (30 - nights, 10.0, 9.0)], mild)
  expect applied_on(correction, april_10, [3.0]) == [expected]
}

test "a history that's given twice can change the answers, though it has the same days" {
  once = two_months(3, [(2, 3.0, -2.0), (28, 10.0, 9.0)], mild)
  (history, low, chance, ranges_tested) =
    each((once, 2.0, 2.0 / 30.0, 30), (once + once, -2.0, 1.0, 60))
  correction = Correction.learn(:temperature, history)
  expect applied_on(correction, april_10, [3.0]) == [low]
  expect chances_on(correction, april_10, [3.0]) == [chance]
  report = correction.report(:mar_to_may)
  expect (report.learning_days, report.withheld_days) == (30, 30)
  expect report.ranges_tested == ranges_tested
}

test "below the third lowest forecast, a freak reading doesn't change the shift" {
  correction = spring([(1, 1.0, -40.0), (1, 2.0, -3.0), (1, 3.0, -2.0), (27, 10.0, 9.0)], mild)
  expect applied_on(correction, april_10, [1.0, 2.0, 3.0]) == [-4.0, -3.0, -2.0]
}

test "a cold end that the withheld month doesn't share can lose the test" {
  correction = spring([(3, 3.0, -2.0), (27, 10.0, 9.0)], [(10, 3.0, 3.0), (20, 10.0, 9.0)])
  expect applied_on(correction, april_10, [3.0, 10.0]) == [3.0, 10.0]
  report = correction.report(:mar_to_may)
  expect report.verdict == :no_better
  expect report.raw_error == mean_error(20_000, 30)
  expect report.corrected_error == mean_error(50_000, 30)
}

test "a few milder frosts can still be missed, between the cold end and the next point" {
  march = month_of(3, [(3, -10.0, -11.0), (3, -1.0, -2.0), (24, 10.0, 16.0)])
  warm: Runs = [(30, 10.0, 16.0)]
  correction = Correction.learn(:temperature, march + month_of(4, warm) + month_of(5, warm))
  expect applied_on(correction, april_10, [-10.0, -1.0]) == [-11.0, 1.15]
}

fn steady_spring(reading: F64) -> List<Pair> {
  runs: Runs = [(30, 0.0, reading)]
  month_of(3, runs) + month_of(4, runs) + month_of(5, runs)
}

test "the years before a sensor moved outvote the one after, until they're dropped" {
  (before, after) = (every_year(2022, 2025, steady_spring(2.0)), steady_spring(-3.0))
  expect applied_on(Correction.learn(:temperature, before + after), april_10, [0.0]) == [2.0]
  expect applied_on(Correction.learn(:temperature, after), april_10, [0.0]) == [-3.0]
}

test "frosts that only came in a withheld month give no warning" {
  correction = spring([(15, 10.0, 9.0), (15, 14.0, 13.0)], [(19, 10.0, 9.0), (11, 3.0, -2.0)])
  expect applied_on(correction, april_10, [3.0]) == [2.0]
  expect chances_on(correction, april_10, [3.0]) == [0.0]
}

type Cold = Int where -20 <= it <= 5
type Frost = Int where -30 <= it <= 0
type Frosts = List<(Cold, Frost)> where 3 <= it.size <= 10
type Years = Int where 1 <= it <= 10
type Warm = Int where 11 <= it <= 40

test "three frosts or more are never corrected away, however many mild nights there were" (
  frosts: Frosts,
  years: Years,
  mild_reading: Warm,
) {
  runs: Runs = [(30, 10.0, F64(mild_reading))]
  mild_nights = every_year(2027 - years, 2026, two_months(3, runs, runs))
  cold_nights = month_of(3, frosts.map(((forecast, reading)) => (1, F64(forecast), F64(reading))))
  correction = Correction.learn(:temperature, mild_nights + cold_nights)
  expect correction.report(:mar_to_may).verdict == :applied
  coldest = cold_nights.map(pair => pair.forecast).sorted().first_items(3)
  expect applied_on(correction, april_10, coldest).all(low => low <= 0.0)
}
