// Rain that's learned with a storm level.
import ../amounts { Quantity }
import ../backyard { Correction, Pair }
import ./helpers { applied_on, july_10, mean_error, summer }
import ./weather { Runs, date }

// The drizzle never comes, and other rain is half of its forecast.
const halved: Runs = [(10, 0.4, 0.0), (10, 10.0, 5.0), (10, 30.0, 15.0)]

test "a storm keeps its amount, and is scored that way" {
  correction = summer(halved, halved, 20.0)
  expect applied_on(correction, july_10, [0.4, 10.0, 19.999, 20.0, 30.0, 900.0])
    == [0.0, 5.0, 9.999, 20.0, 30.0, 900.0]
  report = correction.report(:jun_to_aug)
  expect report.verdict == :applied and not report.is_threshold_only
  expect report.dry_threshold == 0.4
  expect report.raw_error == 6.8 and report.corrected_error == 5.0
}

test "with no storm level all rain is corrected, and with the highest nearly all" {
  forecasts = [0.4, 10.0, 19.999, 20.0, 30.0, 900.0]
  expect summer(halved, halved).report(:jun_to_aug).corrected_error == 0.0
  expect applied_on(summer(halved, halved), july_10, forecasts)
    == [0.0, 5.0, 9.999, 10.0, 15.0, 885.0]
  expect applied_on(summer(halved, halved, 900.0), july_10, forecasts)
    == [0.0, 5.0, 9.999, 10.0, 15.0, 900.0]
}

test "the level and the forecast are both rounded, but only where a season is corrected" {
  correction = summer(halved, halved, each(19.9996, 20.0, 20.0004))
  forecasts = [19.9994, 19.9996, 25.0004]
  expect applied_on(correction, july_10, forecasts) == [9.999, 20.0, 25.0]
  expect applied_on(correction, date(2027, 1, 10), forecasts) == forecasts
}

test "a correction that only won on storms is no better once they're left alone" {
  july: Runs = [(20, 10.0, 10.0), (10, 30.0, 15.0)]
  expect applied_on(summer(halved, july), july_10, [0.4, 10.0, 30.0]) == [0.0, 5.0, 15.0]

  correction = summer(halved, july, 20.0)
  expect applied_on(correction, july_10, [0.4, 10.0, 30.0, 30.0004]) == [0.4, 10.0, 30.0, 30.0004]
  report = correction.report(:jun_to_aug)
  expect report.verdict == :no_better
  expect report.raw_error == 5.0 and report.corrected_error == 5.0
}

test "the threshold alone is tried next, with storms left alone" {
  correction = summer(halved, [(10, 0.4, 0.0), (10, 10.0, 10.0), (10, 30.0, 15.0)], 20.0)
  expect applied_on(correction, july_10, [0.4, 10.0, 30.0]) == [0.0, 10.0, 30.0]
  report = correction.report(:jun_to_aug)
  expect report.is_threshold_only and report.corrected_error == 5.0
}

test "a curve that only beat the threshold alone on storms ties with it once they're left alone" {
  june: Runs = [(25, 0.4, 0.0), (5, 10.0, 5.0)]
  july: Runs = [(25, 0.4, 0.0), (5, 30.0, 25.0)]
  expect applied_on(summer(june, july), july_10, [0.4, 10.0, 30.0]) == [0.0, 5.0, 25.0]

  correction = summer(june, july, 20.0)
  expect applied_on(correction, july_10, [0.4, 10.0, 30.0]) == [0.0, 10.0, 30.0]
  report = correction.report(:jun_to_aug)
  expect report.is_threshold_only and report.corrected_error == mean_error(25_000, 30)
}

test "storms are learned from, and count toward the five wet dates" {
  runs: Runs = [(25, 0.0, 0.0), (5, 30.0, 15.0)]
  correction = summer(runs, [(30, 10.0, 5.0)], 20.0)
  expect applied_on(correction, july_10, [10.0, 30.0]) == [5.0, 30.0]
}

test "in a yard that gets twice its forecast, lighter rain stops at the level, in the test too" {
  doubled: Runs = [(10, 5.0, 10.0), (10, 15.0, 30.0), (10, 30.0, 60.0)]
  expect applied_on(summer(doubled, doubled), july_10, [15.0, 20.0]) == [30.0, 40.0]

  correction = summer(doubled, doubled, 20.0)
  expect applied_on(correction, july_10, [5.0, 9.999, 10.001, 15.0, 19.999, 20.0, 20.001])
    == [10.0, 19.998, 20.0, 20.0, 20.0, 20.0, 20.001]
  expect correction.report(:jun_to_aug).corrected_error == mean_error(400_000, 30)
}

test "a storm is never dry, and the reported threshold stays below the level" {
  runs: Runs = [(10, 0.4, 0.0), (10, 25.0, 0.0), each((10, 25.0, 0.0), (10, 40.0, 40.0))]
  expect summer(runs, runs).report(:jun_to_aug).dry_threshold == 25.0

  (level, threshold) = each((20.0, 19.999), (25.0, 24.999))
  correction = summer(runs, runs, level)
  expect correction.report(:jun_to_aug).dry_threshold == threshold
  expect applied_on(correction, july_10, [0.4, threshold, level, 25.0]) == [0.0, 0.0, level, 25.0]
}

test "rain in inches has its threshold and its storm level in inches" {
  runs: Runs = [(10, 0.01, 0.0), (10, 0.4, 0.2), (10, 1.2, 0.6)]
  correction = summer(runs, runs, 0.8)
  report = correction.report(:jun_to_aug)
  expect report.verdict == :applied and not report.is_threshold_only
  expect report.dry_threshold == 0.01
  expect applied_on(correction, july_10, [0.01, 0.011, 0.012, 0.4, 0.799, 0.8])
    == [0.0, 0.0, 0.001, 0.2, 0.399, 0.8]
}

test "at the lowest level all rain is a storm, so no correction can win" {
  correction = summer(halved, halved, 0.001)
  expect correction.report(:jun_to_aug).verdict == :no_better
  expect applied_on(correction, july_10, [-1.0, 0.0004, 0.4]) == [0.0, 0.0004, 0.4]
}

test "a storm level has to be from 0.001 to 900, before it's rounded" {
  expect Correction.learn(:rain, [], each(0.001, 900.0)).report(:jun_to_aug).verdict
    == :too_little_history
  bad = each(0.0, 0.0009, -1.0, 900.0001, F64.nan(), F64.infinity())
  expect Correction.learn(:rain, [], bad) fails :bad_storm_level
}

test "temperatures refuse any storm level" {
  expect Correction.learn(:temperature, [], each(20.0, 0.0, F64.nan())) fails :not_rain
}

test "a storm level is checked before the history, which is still checked" {
  history = [Pair { date: date(2026, 6, 1), forecast: 1.0, reading: 999.0 }]
  expect Correction.learn(:temperature, history, 20.0) fails :not_rain
  expect Correction.learn(:rain, history, 0.0) fails :bad_storm_level
  expect Correction.learn(:rain, history, 20.0) fails :bad_reading(0)
}
