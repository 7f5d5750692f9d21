# Reviews

## 2027-01-09, at b2b721b: no bug found
Everything was tried on a release build, from a Go module of its own.
- The storm ticket's six cases, and the demo.
- 20,000 random histories against a plain version written in Go for this review. They had gaps,
  ties, shuffled and repeated dates, time zones, the first and last years, and values at the limits.
  Every report, forecast, chance and range agreed, also within a thousandth of the dry threshold and
  the storm level.
- Bad levels, risks, dates and quantities, empty lists, forecasts that lie inside a Go struct with
  pointers, and a copied `Correction` after its original was collected.
- 32 goroutines learning and asking at once, 48,000 times in all. Memory stayed at about 26 MB.
- Every date from the year 0 to 9999, with random, sorted and equal values. Learning took at most a
  second.
- A made-up frost hollow, in 300 runs with three years of history. Every season was corrected, and
  improved in unseen years. The chances added up to the number of frosts, to within 1%.

### For the owner to decide
README.md or NOTES.md allows each of these, but they could hurt. The worst are first. Histories are
of 2026, with one pair a day, and "10 × (30, 15)" is ten days with a forecast of 30 and a reading
of 15.

1. **Frosts that are only in a withheld month give no warning.** September: 15 × (10, 9),
   15 × (14, 13). October: 20 × (10, 9), 11 × (3, -2). All 11 forecasts of 3 brought frost, but the
   season passes with 20 of 31. A new forecast of 3 becomes 2, with a known chance of frost of 0 and
   a range of 2 to 2. Should a forecast far outside those that were learned from be unknown?
2. **Storms that missed hide the next one, though no withheld day tested that.** June:
   25 × (0.4, 0), 5 × (25, 0). July: 30 × (0.4, 0). Forecasts of 15 and 25 both become 0. A blocked
   gauge does the same.
   Two misses are enough to shrink a storm: with a June of 22 × (0.2, 0), 2 × (1, 1),
   4 × (2, 2), 2 × (25, 0) and a July of 30 × (0.2, 0), 25 becomes 2. A storm level of 20 saves the
   25 in both, but 15 still becomes 0 in the first, and 19 becomes 2 in the second.
3. **A storm level lowers the warning in a yard that's wetter than its forecast.** June and July
   each: 10 × (0, 0), 10 × (8, 16), 10 × (15, 30). With no level, [15, 19, 25] becomes [30, 34, 40].
   With a level of 20, it becomes [20, 20, 25]. The ticket says that the first two are corrected as
   before, which can't hold along with the order of forecasts. It's the open question in NOTES.md.
4. **Two days with many pairs can outvote two months.** March and April each: 30 × (2, -1), so 2
   becomes -1. Add 48 half-hourly pairs of (2, 3) on each of March 31 and April 30, and 2 becomes 3,
   with a chance of frost of 38% in place of 100%. Should each date weigh the same?
5. **A missing-value code of 99.9 is learned as weather, even if the withheld month is clean.**
   March: 20 × (2, -1), 10 × (4, 99.9). April: 30 × (2, -1). A forecast of 3 becomes 49.45, with a
   known chance of frost of 0.
6. **The answer can jump overnight between seasons.** January and February each: 28 × (2, -2).
   September and October each: 30 × (2, 2). A forecast of 2 has a chance of frost of 0 on
   November 30, and of 1 on December 1.
7. **A short second month leaves a season uncorrected.** Five months of summer with a steady bias,
   of which the second has 19 days, give "too little history" with 122 days to learn from.
8. **A lucky win is applied.** With a year of made-up forecasts that had no bias, 290 of 1,200
   seasons were corrected. In unseen years 279 of those did worse, by at most 0.27 degrees on
   average.
