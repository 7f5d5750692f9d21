# Notes

## Open questions about the spec
- **Does the dry threshold hold in a season whose correction lost its test?** No. The threshold is
  part of the correction, so that season has none, and its drizzle stays as it was forecast. That
  happens when wet days' amounts are erratic, even though the threshold alone would have won. The
  alternative is to test the threshold alone when the whole correction loses.
- **What if the raw rain forecast is itself negative?** Weather models give values such as -0.002.
  Anything from -1 to 0 counts as zero, and comes out as zero even in a season that isn't
  corrected. Anything lower is probably a code for a missing value, and is refused.
- **What does "beat" mean?** A strictly smaller mean absolute error on that season's withheld
  months. A tie loses, and no margin is asked for, so a narrow win may be luck. A margin would
  stop most of those, and some small real gains too.
- **Should a code for a missing value be refused if it could be weather?** It isn't. A temperature
  of -99 or -99.9 (possible in °F) and rain of 999 (possible in mm) are taken as real, since the
  library doesn't know the unit. The daemon has to leave those days out. The test is no
  defense: two weeks of -99.9 in three years can win it, and turn a forecast of 0 into -100. A rain
  forecast of -1 passes for dry. The alternative is to refuse temperatures below -95, which only
  Antarctica reaches in °F, and to let the daemon give its own limits for rain.
- **Should the dry threshold have a ceiling?** It has none. If a season's learning days were all
  dry, it's their highest forecast. So after one 25 mm storm that missed the garden, forecasts of
  up to 25 mm become zero, and 30 becomes 5. The alternative is a ceiling that the daemon gives.
- **Should a month with few days be withheld?** It is. If the station was down for half of a
  season's 2nd month, the season isn't corrected before its 6th, a year or so later. The alternative
  is to skip months of under 20 days when choosing which to withhold.
- **Should a frost that's unusual for its season be corrected further?** It isn't, since a curve
  keeps its end's offset and seasons aren't blended. In a hollow that's worst on the coldest nights,
  a forecast of 3 can mean frost on May 31 and not on June 1. The alternative is to learn each
  season with its neighboring months.

## Rules that must always hold
1. My forecast is only changed by a correction that beat the raw forecast on withheld months.
2. The months that test a correction played no part in learning it.
3. For the same date, a higher forecast never gives me a lower result.
4. Rain is never negative.
5. A day that's forecast below the dry threshold becomes exactly zero.
6. A call that's refused leaves all of my forecasts as they were.

## Other rules
- The seasons are December to February, March to May, June to August and September to November.
  They aren't blended, so a correction can jump on the first day of one.
- Of a season's months that have any history, the 2nd, 6th, 10th and so on are withheld.
- A date may have several pairs, such as one for each hour. It counts once toward the 20 days and
  in a report's numbers of days. In the curve, the dry threshold and the errors, every pair counts.
- A day is dry only if its reading is zero. A rain forecast of zero always stays zero.
- Past the ends of a season's curve, a forecast is shifted by as much as at the nearer end.
- Corrections work in thousandths of a unit. Values are rounded to the nearest, and an interpolated
  result is rounded down.
- A temperature has to be from -200 to 200, and rain at most 2,000. A rain reading can't be negative.
  One value outside its range, or one NaN, refuses the whole call, and the error gives its index.
- A date has to be in the years 0 to 9999, and can't be Go's zero time.
