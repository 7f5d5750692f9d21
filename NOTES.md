# Notes

## Open questions about the spec
- **May storms that missed shrink the next one through the curve?** They may, since a whole
  correction that wins is applied unchanged. Take a June with six dates above the threshold, two of
  them missed forecasts of 25 mm, and a July of dry drizzle. The curve wins on the drizzle alone,
  and 25 becomes 2. The alternative is to have the whole correction beat the threshold alone too.
- **Is a forecast that's a hair above the dry threshold dry?** Yes, if it rounds to the threshold,
  as 0.4004 does to 0.4. Forecasts are rounded to thousandths before they're compared, with the
  threshold alone too, and the fifth highest is of rounded forecasts. The alternative is to compare
  them unrounded, but then drizzle of 0.4 that came through a float32 would stay.

## Rules that must always hold
1. My forecast is only changed by a correction that beat the raw forecast on withheld months. That
   goes for the threshold alone too.
2. The months that test a correction played no part in learning it.
3. For the same date, a higher forecast never gives me a lower result.
4. Rain is never negative.
5. A forecast at or below the reported dry threshold becomes exactly zero.
6. The reported dry threshold is never above the fifth highest forecast of the season's learning
   dates. Each date counts once, at its highest, and equal forecasts each take a place.
7. A call that's refused leaves all of my forecasts as they were.

## Other rules
- The seasons are December to February, March to May, June to August and September to November.
  They aren't blended, so a correction can jump on the first day of one, and a frost that's unusual
  for its season may be corrected too little.
- Of a season's months that have any history, the 2nd, 6th, 10th and so on are withheld, however few
  days they have. So a short 2nd month can leave a season uncorrected until its 6th.
- To "beat" the raw forecast is to have a strictly smaller mean absolute error on the season's
  withheld months. A tie loses, and there's no margin, so a narrow win may be luck.
- A date may have several pairs, such as one for each hour. It counts once toward the 20 days and
  in a report's numbers of days. In the curve, the learned threshold and the errors, every pair
  counts.
- The whole correction of rain is only tried if at least five learning dates have a forecast above
  the learned threshold. If it isn't tried, or loses, the threshold alone takes the same test, at
  the learned threshold or the fifth highest forecast, whichever is lower.
- A report's corrected error is that of the last correction that was tried.
- With the threshold alone, a forecast above it keeps its amount, to the nearest thousandth.
- A day is dry only if its reading is zero. A rain forecast of zero always stays zero.
- A rain forecast from -1 to 0 counts as zero, and comes out as zero even in a season that isn't
  corrected.
- Past the ends of a season's curve, a forecast is shifted by as much as at the nearer end.
- Corrections work in thousandths of a unit. Values are rounded to the nearest, and an interpolated
  result is rounded down.
- A temperature has to be from -95 to 200, and rain at most 900. A rain forecast can't be below -1,
  or a rain reading below 0. One value outside its range, or one NaN, refuses the whole call, and
  the error gives its index. Corrected results have no such limit.
- A date has to be in the years 0 to 9999, and can't be Go's zero time.
