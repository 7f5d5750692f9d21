# Reviews
The owner has decided all 16 points below, and each shows the answers at the time of its review.
Since then, the curve has a point for the coldest nights (9), and a curve of rain has to beat the
threshold alone (13, 14 and the two misses in 2). Everything else stays as it is.

## 2027-01-09, at b2b721b: no bug found
Everything was tried on a release build, from a Go module of its own.
- The storm ticket's six cases, and the demo.
- 20,000 random histories against a plain version written in Go for this review. They had gaps,
  ties, shuffled and repeated dates, time zones, the first and last years, and values at the limits.
  Every report, forecast, chance and range agreed, also within a thousandth of the dry threshold and
  the storm level.
- Bad levels, risks, dates and quantities, empty lists, forecasts that lie inside a Go struct with
  pointers, and a copied `Correction` after its original was collected.
- 32 goroutines learning and asking at once, 48,000 times in all. Memory stayed at about 26 MB.
- Every date from the year 0 to 9999, with random, sorted and equal values. Learning took at most a
  second.
- A made-up frost hollow, in 300 runs with three years of history. Every season was corrected, and
  improved in unseen years. The chances added up to the number of frosts, to within 1%.

### For the owner to decide
README.md or NOTES.md allows each of these, but they could hurt. The worst are first. Histories are
of 2026, with one pair a day, and "10 × (30, 15)" is ten days with a forecast of 30 and a reading
of 15.

1. **Frosts that are only in a withheld month give no warning.** September: 15 × (10, 9),
   15 × (14, 13). October: 20 × (10, 9), 11 × (3, -2). All 11 forecasts of 3 brought frost, but the
   season passes with 20 of 31. A new forecast of 3 becomes 2, with a known chance of frost of 0 and
   a range of 2 to 2. Should a forecast far outside those that were learned from be unknown?
2. **Storms that missed hide the next one, though no withheld day tested that.** June:
   25 × (0.4, 0), 5 × (25, 0). July: 30 × (0.4, 0). Forecasts of 15 and 25 both become 0. A blocked
   gauge does the same.
   Two misses are enough to shrink a storm: with a June of 22 × (0.2, 0), 2 × (1, 1),
   4 × (2, 2), 2 × (25, 0) and a July of 30 × (0.2, 0), 25 becomes 2. A storm level of 20 saves the
   25 in both, but 15 still becomes 0 in the first, and 19 becomes 2 in the second.
3. **A storm level lowers the warning in a yard that's wetter than its forecast.** June and July
   each: 10 × (0, 0), 10 × (8, 16), 10 × (15, 30). With no level, [15, 19, 25] becomes [30, 34, 40].
   With a level of 20, it becomes [20, 20, 25]. The ticket says that the first two are corrected as
   before, which can't hold along with the order of forecasts. It's the open question in NOTES.md.
4. **Two days with many pairs can outvote two months.** March and April each: 30 × (2, -1), so 2
   becomes -1. Add 48 half-hourly pairs of (2, 3) on each of March 31 and April 30, and 2 becomes 3,
   with a chance of frost of 38% in place of 100%. Should each date weigh the same?
5. **A missing-value code of 99.9 is learned as weather, even if the withheld month is clean.**
   March: 20 × (2, -1), 10 × (4, 99.9). April: 30 × (2, -1). A forecast of 3 becomes 49.45, with a
   known chance of frost of 0.
6. **The answer can jump overnight between seasons.** January and February each: 28 × (2, -2).
   September and October each: 30 × (2, 2). A forecast of 2 has a chance of frost of 0 on
   November 30, and of 1 on December 1.
7. **A short second month leaves a season uncorrected.** Five months of summer with a steady bias,
   of which the second has 19 days, give "too little history" with 122 days to learn from.
8. **A lucky win is applied.** With a year of made-up forecasts that had no bias, 290 of 1,200
   seasons were corrected. In unseen years 279 of those did worse, by at most 0.27 degrees on
   average.

## 2027-01-09, at 5c4f97e: no bug found
This second review looked at life inside a daemon, at answers that should agree with each other, and
at the gaps that the first didn't list. It used a release build, from a Go module of its own.
- README.md's example as it's printed, in five time zones, some of which skip midnight.
- Calls from short-lived threads and deep stacks, amid signals, profiling, child processes and
  constant garbage collection, with empty histories and stopped calls among the good ones. The
  answers never changed, in nine kinds of Go build, including static, `-race`, `-asan` and cgocheck2.
- Learning 60,000 times over, and then 300,000 stopped calls. Memory stayed under 17 MB.
- Ten years of days took about 0.5 ms to learn, and ten years of minutes about 1.3 s. Patterns of
  values that are hard to sort made no real difference to the time.
- 2,000 made-up histories of one to three years. A known offset was always recovered. °C and °F
  agreed to a thousandth of a degree, and their chances to within two percentage points.
  Millimeters and inches agreed to 0.15 mm, except in 2 of 8,000 seasons, where the verdict or the
  winner differed.
- The reported errors of those histories, worked out again from what `Apply` gives. They agreed to
  within rounding. Two winners did no better on the unrounded values, and lost by under 0.0001.

### For the owner to decide
These are also allowed by README.md or NOTES.md, and are written as above, with the worst first. The
first review's eight are still open.

9. **A frost that was forecast, and came every time, can be corrected away.** March, April and May
   each: 3 × (-1, -2), 27 × (10, 12). The correction is applied and its ranges pass. A new -1 becomes
   1, with a chance of frost of 10% and a range of 1 to 1 at a risk of 10. Unlike in 1, the frosts are
   in the learning months too.
   A frost hollow is missed in the same way: with 3 × (3, -2), 27 × (10, 9) in each month, 3 becomes
   2, with a chance of 10%. More years needn't help. With ten springs of 30 days a month, all (10, 9)
   but for 2 × (3, -2) each March, it's still 2, with a chance of 2%. Should the coldest nights get a
   point of their own on the curve, and a chance come from the misses of similar forecasts?
10. **A change at the station can go unnoticed for a whole spring.** Each spring month of 2022 to
    2025: 30 × (0, 2). Each of 2026, after the sensor moved into the hollow: 30 × (0, -3). A new 0
    still becomes 2, with a chance of frost of 18%, though the last 90 all froze. README.md doesn't
    say to drop the old history after a move. Should it, or should recent years weigh more?
11. **A corrected forecast is taken for a raw one.** March and April each: 30 × (-2, 1). A forecast
    of -4 has a chance of frost of 1, and becomes -1. Asked after `Apply`, the chance is a known 0,
    and a second `Apply` gives 2. With the ticket's first history and level, 19 becomes 9.5 and then
    4.739. README.md warns of this, but a daemon that corrects the same array on each tick gets no
    error.
12. **The same history given twice changes the answers.** With the hollow in 9, giving every pair
    twice turns 3 into -2 in place of 2, and the chance from 10% to 100%, with the same numbers of
    days in the report. On the made-up histories, it moved a result by up to 3.7 degrees or 23 mm. A
    daemon could do that by loading its log again. Should identical pairs count once?
13. **Storms that weren't forecast turn light rain into a storm, though no withheld day tested
    that.** June: 20 × (0.4, 0), 5 × (1, 1), 5 × (0, 30). July: 30 × (0.4, 0). Every forecast of 1
    was right, but a new 1 becomes 30, or 20 with a storm level of 20. It's the reverse of 2.
14. **The whole correction is applied even where the threshold alone would do better.** June:
    25 × (0.4, 0), 5 × (10, 5). July: 28 × (0.4, 0), 2 × (10, 10). The whole correction wins with an
    error of 0.333 against 0.373, and 10 becomes 5. The threshold alone would have had no error.
15. **A small risk promises too much after a short history.** With 20 learning days and normal
    noise, 5% of later nights were below the range at a risk of 1, and with 31 days, 3%. Among
    nights with a known chance of 0, about 1% froze.
16. **Readings in the wrong unit pass every test.** March and April each: 30 × (2, 30.2), which is a
    forecast in °C and a frost in °F. A new 2 becomes 30.2, with a known chance of 0 at a level of 0.
