// Tells the caller how a season's trial went.
part of backyard

// Says whether a season's forecasts are corrected, and why.
export fn Correction.report(self, season: Season) -> Report {
  spec own = @trial(season)

  claim (result.verdict is :applied) == (own.winner is not none)
  claim (result.verdict is :no_better) == (own.winner is none and own.errors is not none)
  claim result.is_threshold_only == (own.winner is some(winner) and winner.is_threshold_only())
  claim result.learning_days == own.learning_days and result.withheld_days == own.withheld_days
  claim result.ranges_passed == (own.spread is not none)
  claim result.ranges_tested == own.ranges_tested and result.ranges_held == own.ranges_held
  claim result.withheld_months == own.withheld_months.keys()
  claim if own.errors is some(sums) {
    identical(result.raw_error, some(mean(sums.raw, sums.samples)))
      and identical(result.corrected_error, some(mean(sums.corrected, sums.samples)))
  } else {
    result.raw_error is none and result.corrected_error is none
  }

  // Without this, the rule about dry days would hold of a report that gave too low a threshold.
  claim if own.winner is some(winner) and winner.applied_threshold() is some(threshold) {
    identical(result.dry_threshold, some(to_float(threshold)))
  }

  tried = @trial(season)
  verdict: Verdict = if tried.winner is not none {
    :applied
  } else if tried.errors is not none {
    :no_better
  } else {
    :too_little_history
  }

  Report {
    verdict,
    learning_days: tried.learning_days,
    withheld_days: tried.withheld_days,
    withheld_months: tried.withheld_months.keys(),
    raw_error: tried.errors.map(errors => mean(errors.raw, errors.samples)),
    corrected_error: tried.errors.map(errors => mean(errors.corrected, errors.samples)),
    dry_threshold: (tried.winner?.applied_threshold()).map(threshold => to_float(threshold)),
    is_threshold_only: tried.winner is some(winner) and winner.is_threshold_only(),
    ranges_passed: tried.spread is not none,
    ranges_tested: tried.ranges_tested,
    ranges_held: tried.ranges_held,
  }
}

fn mean(thousandths: i128, count: Size) -> F64 { F64(thousandths) / F64(count) / 1000.0 }
