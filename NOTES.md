# Notes

## Open questions about the spec
None.

## Rules that must always hold
1. My forecast is only changed by a correction that beat the raw forecast on withheld months. That
   goes for the threshold alone too.
2. The months that test a correction played no part in learning it.
3. For the same date, a higher forecast never gives me a lower result.
4. Rain is never negative.
5. A forecast at or below the reported dry threshold becomes exactly zero.
6. The reported dry threshold is never above the fifth highest forecast of the season's learning
   dates. Each date counts once, at its highest, and equal forecasts each take a place.
7. A call that's refused leaves all of my forecasts as they were.
8. I only get a chance or a range in a season that passed the test of its ranges, and no miss comes
   from its withheld months.
9. For the same date, a higher forecast never gives a higher chance or lowers either end of the
   range. A higher level never gives a lower chance, and a smaller risk never narrows the range.
10. Asking for a chance or a range changes none of my forecasts, and the test of a season's ranges
    has no effect on its correction.
11. A forecast at or above my storm level is never played down, beyond rounding.
12. Without a storm level, nothing under "Storm levels" below affects any answer or report.
13. A temperature curve that's applied has a point at its season's third lowest learning forecast.
    Every pair counts, and equal forecasts each take a place.
14. Rain's amounts are only changed by a curve that beat both the raw forecast and the threshold
    alone, on months that played no part in learning it.

## Other rules
- The seasons are December to February, March to May, June to August and September to November.
  They aren't blended, so a correction can jump on the first day of one, and a frost that's unusual
  for its season may be corrected too little.
- Of a season's months that have any history, the 2nd, 6th, 10th and so on are withheld, however few
  days they have. So a short 2nd month can leave a season uncorrected until its 6th.
- To "beat" the raw forecast or the threshold alone is to have a strictly smaller mean absolute
  error on the season's withheld months. A tie loses, and there's no margin, so a narrow win may be
  luck.
- A date may have several pairs, such as one for each hour. It counts once toward the 20 days and
  in a report's numbers of days. In the curve, the learned threshold and the errors, every pair
  counts.
- The whole correction of rain is only tried if at least five learning dates have a forecast above
  the learned threshold. If it isn't tried, or loses to either the raw forecast or the threshold
  alone, the threshold alone is tested against the raw forecast. That's at the learned threshold or
  the fifth highest forecast, whichever is lower.
- A whole correction that wins is applied unchanged, so storms that missed may shrink the next one
  through its curve. Take a June with six dates above the threshold, two of them missed forecasts of
  25 mm, and a July of dry drizzle with one day of light rain. If the curve helps on that day, it
  wins, and 25 becomes 2, unless there's a storm level of 25 or less.
- Forecasts are rounded to thousandths before they're compared, with the threshold alone too. So
  0.4004 is dry under a threshold of 0.4, and the fifth highest is of rounded forecasts.
- A report's corrected error is that of the correction that's applied, or if none is, of the last
  that was tried.
- With the threshold alone, a forecast above it keeps its amount, to the nearest thousandth.
- A day is dry only if its reading is zero. A rain forecast of zero always stays zero.
- A rain forecast from -1 to 0 counts as zero, and comes out as zero even in a season that isn't
  corrected.
- Past the ends of a season's curve, a forecast is shifted by as much as at the nearer end.
- Corrections work in thousandths of a unit. Values are rounded to the nearest, and an interpolated
  result is rounded down.
- A temperature has to be from -95 to 200, and rain at most 900. A rain forecast can't be below -1,
  or a rain reading below 0. One value outside its range, or one NaN, refuses the whole call, and
  the error gives its index. Corrected results have no such limit.
- A date has to be in the years 0 to 9999, and can't be Go's zero time.

### Storm levels
- A correction of rain may have one storm level, for all seasons. Where a season is corrected, a raw
  forecast at or above the level keeps its amount, to the nearest thousandth. Both are rounded to
  thousandths before they're compared. In other seasons the level changes nothing.
- A forecast below the level is corrected as it would be with no level, by whichever correction won,
  but never to more than the level, which keeps rule 3. In a yard that gets twice its forecast, with
  a level of 20, both 15 and 20 give 20.
- Storms are learned from like any other day, and the level doesn't change which corrections are
  tried, or their order. Their test scores each withheld forecast as it would be given, so a level
  can change the errors, the verdict and which correction wins.
- If the level is at or below the dry threshold, storms still keep their amounts. The report then
  gives a threshold of a thousandth below the rounded level, which is the highest forecast that
  becomes zero. So rules 5 and 11 both hold.
- A storm level has to be from 0.001 to 900 before it's rounded, and is refused for temperatures,
  even with an empty history. No correction comes with an error.
- If learning has several faults, the error is for the first of these: a date, a storm level for
  temperatures, the level's range, and a forecast or a reading.

### Chances and ranges
- A forecast's middle is its corrected value, or where the verdict is "no better", the raw forecast
  to the nearest thousandth. A pair's miss is its reading minus the middle of its forecast.
- A season's n misses are those of its learning pairs, each of which counts even if its date has
  several. A new forecast's n outcomes are its middle plus each of them.
- The chance is the share of the outcomes that are at or below the level.
- The range leaves out the k lowest and the k highest outcomes, where k is n × risk / 100, rounded
  down. Its ends have no limit, and needn't lie on both sides of the middle.
- A season of temperatures with enough days for a correction's test passes if at least 60% of its
  withheld pairs have a reading within their range at a risk of 10, ends included. In any other
  season, each answer is unknown.
- For rain, or with too little history, a report says that the season hasn't passed, with 0 of 0.
- Readings are rounded to the nearest thousandth for the misses and for that test. So is a level,
  once it's been accepted.
- A level has to be from -95 to 200, and a risk a whole number from 1 to 49. A correction of rain
  refuses both questions, even with empty lists. No answers come with an error.
- If a question has several faults, the error is for the first of these: a date, a correction of
  rain, the level or the risk, the lists' sizes, and a forecast.
