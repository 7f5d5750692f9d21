# Notes

## Open questions about the spec
None.

## Rules that must always hold
1. Apart from rain below zero, my forecast is only changed by a correction that beat the raw
   forecast on months that played no part in learning it. That goes for the threshold alone too, and
   a curve of rain also has to beat the threshold alone.
2. For the same date, a higher forecast never gives me a lower result or a higher chance, and never
   lowers either end of the range. A higher level never gives a lower chance, and a smaller risk
   never narrows the range.
3. Rain is never negative, and a forecast at or below the reported dry threshold becomes exactly
   zero.
4. The reported dry threshold is never above the fifth highest forecast of the season's learning
   dates. Each date counts once, at its highest, and equal forecasts each take a place.
5. A forecast at or above my storm level is never played down, beyond rounding.
6. A temperature curve that's applied has a point at its season's third lowest learning forecast.
   Every pair counts, and equal forecasts each take a place.
7. I only get a chance or a range in a season that passed the test of its ranges, and no miss comes
   from its withheld months. That test has no effect on the season's correction.
8. A call that's refused leaves all of my forecasts as they were, and so does asking for a chance or
   a range.

## Other rules
- Forecasts, readings, levels and storm levels are checked against their ranges as they're given.
  They're then rounded to the nearest thousandth, before any other comparison. So a storm level of
  0.0009 is refused, and 0.4004 is dry under a threshold of 0.4.
- With the threshold alone, a forecast above it is still rounded. In a season that isn't corrected,
  `Apply` rounds nothing, but a middle is rounded all the same.
- A reading of rain is dry only if it's zero, once it's rounded.
- A reading at either end of its range is within it. A range's ends have no limit, and needn't lie
  on both sides of the middle.
- A report's corrected error is that of the correction that's applied. With "no better", it's that
  of the curve for temperatures, and of the threshold alone for rain.
- A report lists its withheld months oldest first. For rain, or with too little history, it says
  that the ranges haven't passed, with 0 of 0.
- A bad level, risk or storm level is refused even with empty lists, and so is one for the wrong
  quantity. No correction and no answers come with an error.
- If learning has several faults, the error is for the first of these: a date, a storm level for
  temperatures, the storm level's range, and the first bad pair, whose forecast comes before its
  reading.
- If a question has several faults, the error is for the first of these: a correction that didn't
  come from learning, a date, a correction of rain, the level or the risk, the lists' sizes, and a
  forecast.
