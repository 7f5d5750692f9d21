// Rain's dry threshold: how high it may go, and when it's applied alone.
import time { YearMonth }
import ../backyard { Correction, Pair, Report }
import ./helpers { applied_on, july_10, mean_error, summer }
import ./weather { Runs, date, two_months }

test "one storm that missed doesn't hide the next, however many pairs it has" {
  june: Runs = [
    (25, 0.2, 0.0),
    (1, 0.6, 0.0),
    (1, 1.0, 0.0),
    (1, 2.0, 0.0),
    (1, 3.0, 0.0),
    (1, 25.0, 0.0),
  ]
  repeats = List.filled(each(0, 6), Pair { date: date(2026, 6, 30), forecast: 25.0, reading: 0.0 })
  correction = Correction.learn(:rain, two_months(6, june, [(30, 0.2, 0.0)]) + repeats)
  expect applied_on(correction, july_10, [0.6, 1.0, 20.0, 25.0, 30.0])
    == [0.0, 1.0, 20.0, 25.0, 30.0]
  expect correction.report(:jun_to_aug) == Report {
    verdict: :applied,
    learning_days: 30,
    withheld_days: 30,
    withheld_months: [YearMonth { year: 2026, month: 7 }],
    raw_error: 0.2,
    corrected_error: 0.0,
    dry_threshold: 0.6,
    is_threshold_only: true,
    ranges_passed: false,
    ranges_tested: 0,
    ranges_held: 0,
  }
}

test "the amounts of rain are only corrected from five wet days or more" {
  (wet_days, expected) = each((4, [0.0, 0.5, 10.0]), (5, [0.0, 0.052, 5.0]))
  runs: Runs = [(30 - wet_days, 0.4, 0.0), (wet_days, 10.0, 5.0)]
  correction = summer(runs, runs)
  expect applied_on(correction, july_10, [0.4, 0.5, 10.0]) == expected
  report = correction.report(:jun_to_aug)
  expect report.dry_threshold == 0.4 and report.is_threshold_only == (wet_days == 4)
}

test "the threshold alone works in thousandths" {
  correction = summer([(30, 0.4, 0.0)], [(30, 0.4, 0.0)])
  expect applied_on(correction, july_10, [F64(F32(0.4)), 0.4004, 0.4006, 12.3456])
    == [0.0, 0.0, 0.401, 12.346]
}

// A forecast of over 1 mm for a day in June, in tenths, and how many pairs repeat it.
data MissedStorm {
  day: Int where 1 <= it <= 30,
  tenths: Int where 11 <= it <= 9000,
  pairs: Int where 1 <= it <= 24,
}

type FewStorms = List<MissedStorm> where it.size <= 4

test "up to four storms that missed leave the drizzle dry, and other rain alone" (
  storms: FewStorms,
) {
  missed = storms.flat_map(storm => {
    List.filled(storm.pairs, Pair {
      date: date(2026, 6, storm.day),
      forecast: F64(storm.tenths) / 10.0,
      reading: 0.0,
    })
  })

  drizzle = two_months(6, [(30, 1.0, 0.0)], [(30, 1.0, 0.0)])
  correction = Correction.learn(:rain, missed + drizzle)
  expect correction.report(:jun_to_aug).dry_threshold == 1.0
  expect applied_on(correction, july_10, [1.0, 1.001, 25.0, 900.0]) == [0.0, 1.001, 25.0, 900.0]
}

// The wet days got twice their forecast.
const soaking_june: Runs = [(20, 0.4, 0.0), (10, 10.0, 20.0)]

test "drizzle is removed even if the wet days' amounts are erratic" {
  correction = summer(soaking_june, [(20, 0.4, 0.0), (10, 10.0, 10.0)])
  expect applied_on(correction, july_10, [0.4, 0.5, 10.0]) == [0.0, 0.5, 10.0]
  report = correction.report(:jun_to_aug)
  expect report.verdict == :applied and report.is_threshold_only and report.dry_threshold == 0.4
  expect report.raw_error == mean_error(8000, 30) and report.corrected_error == 0.0
}

test "the threshold alone loses a tie, and the report gives its error" {
  correction = summer(soaking_june, [(10, 0.4, 0.0), (10, 0.4, 0.4), (10, 10.0, 10.0)])
  expect applied_on(correction, july_10, [0.4, 0.5, 10.0]) == [0.4, 0.5, 10.0]
  report = correction.report(:jun_to_aug)
  expect report.verdict == :no_better and not report.is_threshold_only
  expect report.dry_threshold is none
  expect report.raw_error == mean_error(4000, 30) and report.corrected_error == mean_error(4000, 30)
}

type Millimeters = Int where 1 <= it <= 900

test "drizzle that never came is removed, whatever the wet days got" (
  forecast: Millimeters,
  in_june: Millimeters,
  later: Millimeters,
) {
  june: Runs = [(20, 0.4, 0.0), (10, F64(forecast), F64(in_june))]
  july: Runs = [(20, 0.4, 0.0), (10, F64(forecast), F64(later))]
  expect applied_on(summer(june, july), july_10, [0.4]) == [0.0]
}

test "two storms that missed can still shrink the next, but only if the curve helped on a wet day" {
  (wet_days, expected) = each((0, [25.0, 30.0]), (1, [2.0, 7.0]))
  june: Runs = [(22, 0.2, 0.0), (2, 1.0, 1.0), (4, 2.0, 2.0), (2, 25.0, 0.0)]
  july: Runs = [(30 - wet_days, 0.2, 0.0), (wet_days, 1.5, 1.0)]
  expect applied_on(summer(june, july), july_10, [25.0, 30.0]) == expected
}

test "light rain doesn't become a storm when no withheld day tested that" {
  june: Runs = [(20, 0.4, 0.0), (5, 1.0, 1.0), (5, 0.0, 30.0)]
  correction = summer(june, [(30, 0.4, 0.0)])
  expect applied_on(correction, july_10, [0.4, 1.0]) == [0.0, 1.0]
  report = correction.report(:jun_to_aug)
  expect report.verdict == :applied and report.is_threshold_only and report.dry_threshold == 0.4
  expect report.raw_error == 0.4 and report.corrected_error == 0.0
}

// The wet days got half of their forecast.
const halved_june: Runs = [(25, 0.4, 0.0), (5, 10.0, 5.0)]

test "a whole correction that beats the raw forecast gives way to a better threshold alone" {
  correction = summer(halved_june, [(28, 0.4, 0.0), (2, 10.0, 10.0)])
  expect applied_on(correction, july_10, [0.4, 10.0]) == [0.0, 10.0]
  report = correction.report(:jun_to_aug)
  expect report.verdict == :applied and report.is_threshold_only and report.corrected_error == 0.0
}

test "the whole correction loses a tie with the threshold alone, and the least improvement wins" {
  (reading, expected) = each((7.5, 10.0), (7.499, 5.0))
  correction = summer(halved_june, [(29, 0.4, 0.0), (1, 10.0, reading)])
  expect applied_on(correction, july_10, [0.4, 10.0]) == [0.0, expected]
  expect correction.report(:jun_to_aug).is_threshold_only == (reading == 7.5)
}
