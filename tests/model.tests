// Compares the library with a slow, plain version in floats that shares none of its logic, on
// histories that are short, gappy, unsorted and full of ties and repeated dates.
import random
import time
import ../amounts { Quantity }
import ../backyard { Correction, LikelyRange, Pair }
import ../seasons { Season }
import ./helpers { applied_on }
import ./weather { date, years }

type Point { x: F64, y: F64 }

fn plain_point(forecasts: [F64], readings: [F64], x: F64) -> Point {
  Point { x, y: readings[forecasts.count(it => it < x) + forecasts.count(it => it == x) / 2] }
}

fn plain_points(forecasts: [F64], readings: [F64]) -> List<Point> {
  var points = List<Point>()
  if forecasts.is_empty() { return points }

  count = forecasts.size.isqrt()
  step = forecasts.size / count
  for band in 0..count {
    x = forecasts[(forecasts.size + (2 * band + 1 - count) * step) / 2]
    points.push_unique(plain_point(forecasts, readings, x))
  }

  points
}

// For rain, the first point is the dry threshold.
fn plain_fit(quantity: Quantity, pairs: [Pair]) -> List<Point> {
  forecasts = pairs.map(pair => pair.forecast).sorted()
  readings = pairs.map(pair => pair.reading).sorted()
  if quantity is :temperature {
    var points = plain_points(forecasts, readings)
    points.push_unique(plain_point(forecasts, readings, forecasts[2]))
    return points.sorted_by(point => point.x)
  }

  var threshold = 0.0
  for x in forecasts {
    if readings[forecasts.count(it => it < x) + forecasts.count(it => it == x) / 2] == 0.0 {
      threshold = x
    }
  }

  dry = forecasts.count(it => it <= threshold)
  [Point { x: threshold, y: 0.0 }] + plain_points(forecasts[dry..], readings[dry..])
}

// With the threshold alone, that's the only point.
type Fit { points: List<Point>, storm_level: F64?, is_threshold_only: Bool = false }

// Returns the highest forecast of each date, highest first.
fn plain_highs(pairs: [Pair]) -> List<F64> {
  var dates = List<time.Date>(), highs = List<F64>()
  for pair in pairs.sorted_by(pair => -pair.forecast) {
    if dates.has(pair.date) { continue }
    dates.push(pair.date)
    highs.push(pair.forecast)
  }

  highs
}

// Returns the correction whose error is reported, which is the winner if there is one.
fn plain_reported_fit(
  quantity: Quantity,
  learning: [Pair],
  withheld: [Pair],
  storm_level: F64?,
) -> Fit {
  whole = Fit { points: plain_fit(quantity, learning), storm_level }
  if quantity is :temperature { return whole }

  (learned, highs) = (whole.points[0].x, plain_highs(learning))
  alone = Fit {
    points: [Point { x: min(learned, highs[4]), y: 0.0 }],
    storm_level,
    is_threshold_only: true,
  }

  is_tried = highs.count(high => high > learned) >= 5
  gain = plain_gain(whole, withheld)
  if is_tried and gain > 0.5 and gain > plain_gain(alone, withheld) + 0.5 { whole } else { alone }
}

// Returns how many thousandths a correction of rain takes off the total error. A near tie decides
// which one is used, so this rounds as the library does.
fn plain_gain(fit: Fit, withheld: [Pair]) -> F64 {
  withheld.sum(it => {
    corrected = (plain_correct(:rain, fit, it.forecast) * 1000.0 + 1e-6).floor()
    (it.forecast - it.reading).abs() * 1000.0 - (corrected - it.reading * 1000.0).abs()
  })
}

fn plain_correct(quantity: Quantity, fit: Fit, x: F64) -> F64 {
  usual = plain_usual(quantity, fit, x)
  level = fit.storm_level else return usual
  if x >= level { x } else if usual > level { level } else { usual }
}

// Returns the highest forecast, in whole thousandths, that a correction of rain makes dry.
fn plain_threshold(fit: Fit) -> F64 {
  if fit.storm_level is some(level) and level <= fit.points[0].x {
    return (thousandths(level) - 1.0) / 1000.0
  }

  fit.points[0].x
}

// Corrects a forecast as if there were no storm level.
fn plain_usual(quantity: Quantity, fit: Fit, x: F64) -> F64 {
  points = fit.points
  if x <= points[0].x {
    return if quantity is :rain { 0.0 } else { x - points[0].x + points[0].y }
  }

  if fit.is_threshold_only { return x }

  for i in 1..points.size {
    (a, b) = (points[i - 1], points[i])
    if x <= b.x { return a.y + (b.y - a.y) * (x - a.x) / (b.x - a.x) }
  }

  x - points[points.size - 1].x + points[points.size - 1].y
}

fn month_number(pair: Pair) -> Int { pair.date.year * 12 + pair.date.month }

// Returns the pairs to learn from, and the pairs to withhold.
fn plain_split(history: [Pair], season: Season) -> (List<Pair>, List<Pair>) {
  pairs = history.filter(pair => pair.date.month % 12 / 3 == Int(season))
  var months = pairs.map(month_number).sorted(), learning = List<Pair>(), withheld = List<Pair>()
  months.dedup()
  for pair in pairs {
    earlier_months = months.count(month => month < month_number(pair))
    if earlier_months % 4 == 1 { withheld.push(pair) } else { learning.push(pair) }
  }

  (learning, withheld)
}

fn plain_days(pairs: [Pair]) -> Int {
  var dates = pairs.map(pair => pair.date).sorted()
  dates.dedup()
  dates.size
}

fn odd_history(quantity: Quantity, seed: Int) -> List<Pair> {
  var rng = random.new(seed), history = List<Pair>()
  levels = rng.between(1, 40)
  noise = rng.between(1, 8)
  bias = rng.between(-4, 4)
  for day in rng.sample(years(2022, 2023), rng.below(730)) {
    forecast = F64(rng.below(levels)) / 2.0
    reading = forecast + F64(bias + rng.below(noise) - noise / 2) / 4.0
    lowest = if quantity is :rain { 0.0 } else { -95.0 }
    history.push(Pair { date: day, forecast, reading: max(reading, lowest) })
  }

  history
}

// Adds up to `most` more pairs for each date, with other values.
fn repeated(history: [Pair], most: Int) -> List<Pair> {
  var rng = random.new(history.size), pairs = copy history
  for pair in history {
    for other in rng.sample(history, min(rng.below(most + 1), history.size)) {
      pairs.push(Pair { ..other, date: pair.date })
    }
  }

  pairs
}

// Lowers the forecasts, so that some are below zero. For temperatures, so are some readings.
fn lowered(quantity: Quantity, history: [Pair], drop: F64) -> List<Pair> {
  history.map(pair => Pair {
    date: pair.date,
    forecast: pair.forecast - drop,
    reading: if quantity is :rain { pair.reading } else { pair.reading - drop },
  })
}

fn plain_raw(quantity: Quantity, forecast: F64) -> F64 {
  if quantity is :rain { max(forecast, 0.0) } else { forecast }
}

// The library rounds each interpolated result down to a thousandth.
const tolerance = 0.001

fn is_close(actual: F64?, expected: F64) -> Bool {
  actual is some(value) and (value - expected).abs() <= tolerance
}

fn expect_agreement(quantity: Quantity, given: [Pair], drop: F64, storm_level: F64? = none) {
  correction = Correction.learn(quantity, given, storm_level)
  history = given.map(pair => Pair { ..pair, forecast: plain_raw(quantity, pair.forecast) })
  for season in Season.all {
    (learning, withheld) = plain_split(history, season)
    report = correction.report(season)
    (learning_days, withheld_days) = (plain_days(learning), plain_days(withheld))
    expect (report.learning_days, report.withheld_days) == (learning_days, withheld_days)
    expect (report.verdict is :too_little_history) == (learning_days < 20 or withheld_days < 20)

    probes = List.filled_by(100, at => F64(at) / 4.0 - drop)
    results = applied_on(correction, date(2030, Int(season) * 3 + 1, 15), probes)
    if report.verdict is not :applied { expect results == probes.map(x => plain_raw(quantity, x)) }
    if report.verdict is :too_little_history { continue }

    fit = plain_reported_fit(quantity, learning, withheld, storm_level)
    pairs = F64(withheld.size)
    raw = withheld.sum(it => (it.forecast - it.reading).abs()) / pairs
    corrected =
      withheld.sum(it => (plain_correct(quantity, fit, it.forecast) - it.reading).abs()) / pairs
    expect is_close(report.raw_error, raw) and is_close(report.corrected_error, corrected)
    if (corrected - raw).abs() > tolerance {
      expect (report.verdict is :applied) == (corrected < raw)
    }

    expect report.is_threshold_only == (report.verdict is :applied and fit.is_threshold_only)
    if report.verdict is :applied {
      expect report.dry_threshold == if quantity is :rain { plain_threshold(fit) } else { none }
      for at, x in probes {
        expected = plain_correct(quantity, fit, x)
        expect is_close(results[at], expected) and results[at] <= expected + 1e-9
      }
    }
  }
}

test "the library agrees with the plain version" {
  quantity = each(Quantity.all)
  drop = each(0.0, if quantity is :rain { 0.75 } else { 12.0 })
  repeats = each(0, 4)
  seed = each(0..if repeats == 0 { 150 } else { 40 })
  given = lowered(quantity, repeated(odd_history(quantity, seed), repeats), drop)
  expect_agreement(quantity, given, drop)
}

test "those histories reach every verdict" {
  quantity = each(Quantity.all)
  verdicts = List.filled_by(150, seed => {
    Correction.learn(quantity, odd_history(quantity, seed)).report(:mar_to_may).verdict
  })

  for verdict in backyard.Verdict.all { expect verdicts.count(it => it == verdict) >= 10 }
}

// Drizzle, and a few storms that may miss. Each month's storms have a strength of their own.
fn erratic_rain(seed: Int) -> List<Pair> {
  var rng = random.new(seed), history = List<Pair>()
  storm_chance = F64(rng.below(8)) / 32.0
  strengths = List.filled_by(12, _ => F64(rng.below(8)) / 4.0)
  for day in rng.sample(years(2022, 2022), rng.between(270, 360)) {
    is_storm = rng.chance(storm_chance)
    forecast = F64(if is_storm { rng.between(2, 20) * 4 } else { rng.below(4) }) / 4.0
    reading = if is_storm { forecast * strengths[day.month - 1] } else { 0.0 }
    history.push(Pair { date: day, forecast, reading })
  }

  history
}

test "the library agrees with the plain version on erratic rain" {
  expect_agreement(:rain, repeated(erratic_rain(each(0..100)), each(0, 2)), 0.0)
}

test "erratic rain reaches the whole correction, and both ways to the threshold alone" {
  var whole = 0, after_a_loss = 0, with_few_dates = 0
  for seed in 0..100 {
    history = erratic_rain(seed)
    report = Correction.learn(:rain, history).report(:mar_to_may)
    if report.verdict is not :applied { continue }

    (learning, _) = plain_split(history, :mar_to_may)
    if not report.is_threshold_only {
      whole += 1
    } else if plain_highs(learning)[4] > plain_fit(:rain, learning)[0].x {
      after_a_loss += 1
    } else {
      with_few_dates += 1
    }
  }

  expect whole >= 10 and after_a_loss >= 10 and with_few_dates >= 10
}

// Each of these is a forecast that the histories have. The lowest is often below the threshold.
const storm_levels = [0.5, 3.0, 12.0]

fn mixed_rain(seed: Int) -> List<Pair> {
  if seed % 2 == 0 { erratic_rain(seed) } else { lowered(:rain, odd_history(:rain, seed), 0.5) }
}

test "the library agrees with the plain version at a storm level" {
  expect_agreement(:rain, mixed_rain(each(0..120)), 0.5, each(storm_levels))
}

test "those storm levels change verdicts, lower thresholds and hold lighter rain down" {
  var other_verdicts = 0, lower_thresholds = 0, held_down = 0
  day = date(2030, 4, 15)
  for seed in 0..120 {
    history = mixed_rain(seed)
    usual = Correction.learn(:rain, history).report(:mar_to_may)
    for level in storm_levels {
      correction = Correction.learn(:rain, history, level)
      report = correction.report(:mar_to_may)
      if report.verdict != usual.verdict { other_verdicts += 1 }
      if report.dry_threshold == 0.499 { lower_thresholds += 1 }
      if plain_middle(correction, day, level - 0.25) == thousandths(level) { held_down += 1 }
    }
  }

  expect other_verdicts >= 5 and lower_thresholds >= 5 and held_down >= 5
}

fn thousandths(value: F64) -> F64 { (value * 1000.0).round() }

// A middle is a forecast as it's corrected, which the tests above check. It's in thousandths.
fn plain_middle(correction: Correction, day: time.Date, forecast: F64) -> F64 {
  thousandths(applied_on(correction, day, [forecast])[0])
}

fn plain_range(middle: F64, misses: [F64], risk: Int) -> (F64, F64) {
  var outcomes = misses.map(miss => middle + miss).sorted()
  for _ in 0..misses.size * risk / 100 {
    _ = outcomes.remove(0)
    _ = outcomes.pop()
  }

  (outcomes[0], outcomes[outcomes.size - 1])
}

fn expect_same_answers(history: [Pair], season: Season, seed: Int) {
  correction = Correction.learn(:temperature, history)
  (learning, withheld) = plain_split(history, season)
  misses =
    learning.map(it => thousandths(it.reading) - plain_middle(correction, it.date, it.forecast))
  has_enough = plain_days(learning) >= 20 and plain_days(withheld) >= 20
  tested = withheld.filter(_ => has_enough)
  held = tested.count(it => {
    (low, high) = plain_range(plain_middle(correction, it.date, it.forecast), misses, 10)
    low <= thousandths(it.reading) <= high
  })

  passed = has_enough and F64(held) / F64(tested.size) >= 0.6
  report = correction.report(season)
  expect (report.ranges_passed, report.ranges_held, report.ranges_tested)
    == (passed, held, tested.size)

  var rng = random.new(seed)
  day = date(2030, Int(season) * 3 + 1, 15)
  for _ in 0..20 {
    (forecast, risk) = (F64(rng.between(-60, 60)) / 4.0, rng.between(1, 49))
    level = forecast + F64(rng.between(-12, 12)) / 4.0
    chance = correction.chances([day], [forecast], level)[0]
    range = correction.ranges([day], [forecast], risk)[0]
    if not passed {
      expect chance is none and range is none
      continue
    }

    middle = plain_middle(correction, day, forecast)
    expect chance
      == F64(misses.count(miss => middle + miss <= thousandths(level))) / F64(misses.size)
    (low, high) = plain_range(middle, misses, risk)
    expect range == LikelyRange { low: low / 1000.0, high: high / 1000.0 }
  }
}

// Each month has a bias of its own, so that a withheld one may fall outside its ranges.
fn drifting_lows(seed: Int) -> List<Pair> {
  var rng = random.new(seed)
  most = seed % 4 * 2
  drifts = List.filled_by(24, _ => F64(rng.between(-most, most)) / 4.0)
  lowered(:temperature, odd_history(:temperature, seed), 12.0).map(pair => {
    Pair { ..pair, reading: pair.reading + drifts[month_number(pair) % 24] }
  })
}

test "chances and ranges agree with the plain version" {
  seed = each(0..60)
  expect_same_answers(repeated(drifting_lows(seed), each(0, 2)), each(Season.all), seed)
}

test "drifting lows pass and fail, both with a correction and without" {
  reports = List
    .filled_by(60, seed => Correction.learn(:temperature, drifting_lows(seed)))
    .flat_map(correction => Season.all.map(season => correction.report(season)))
  verdict = each(backyard.Verdict.applied, backyard.Verdict.no_better)
  passed = each(true, false)
  expect reports.count(it => it.verdict == verdict and it.ranges_passed == passed) >= 5
}
