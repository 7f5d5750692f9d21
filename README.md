# Forecasts for One Backyard
A library for Go programs that corrects regional forecasts from a home station's readings. Give it
past forecasts paired with your readings. For each season it matches the two distributions, learns
below which forecast a day stays dry, and tests the result on months that it withheld. It then
rewrites new forecasts in place, in the seasons where it beat the raw forecast. For temperatures it
also gives the chance of frost, and how cold or warm it may well get. Sensors, downloads and storage
stay with your program.

## Build and run
You need Go 1.24 or later, and a C compiler for cgo.

```sh
stet release backyard.stet --lib c -o hosts/go/lib
cd hosts/go
go run ./demo
```

The demo learns from three years of made-up weather, and ends with this:

```
The week ahead       low, °C       rain, mm    chance of frost    likely range
  Mon Apr 06      8.4 ->  6.5    6.5 ->  5.0                0%     5.3 to  7.9
  Tue Apr 07      6.1 ->  3.8    0.4 ->  0.0                0%     2.6 to  5.2
  Wed Apr 08      2.9 -> -1.2    0.0 ->  0.0               89%    -2.4 to  0.2   frost
  Thu Apr 09      1.8 -> -2.6    0.2 ->  0.0              100%    -3.8 to -1.2   frost
  Fri Apr 10      4.6 ->  1.5    0.7 ->  0.0                7%     0.3 to  2.9
  Sat Apr 11      7.7 ->  5.4    3.1 ->  2.4                0%     4.2 to  6.8
  Sun Apr 12     11.2 ->  9.9   14.0 -> 10.8                0%     8.7 to 11.3
```

## Use it from your daemon
In your own module, with the path to this project:

```sh
go mod edit -require backyard@v0.0.0 -replace backyard=../backyard/hosts/go
```

```go
package main

import (
	"fmt"
	"log"
	"time"

	"backyard"
)

func main() {
	// A year in which the garden was always 3 degrees colder than the forecast.
	var history []backyard.Pair
	for i := range 365 {
		date, forecast := time.Date(2026, 1, 1+i, 0, 0, 0, 0, time.Local), float64(i%10)
		history = append(history, backyard.Pair{Date: date, Forecast: forecast, Reading: forecast - 3})
	}

	lows, err := backyard.Learn(backyard.Temperature, history)
	if err != nil {
		log.Fatal(err)
	}

	forecasts := []float64{2, 6.5}
	dates := []time.Time{time.Now(), time.Now().AddDate(0, 0, 1)}

	// Ask first, while the forecasts are still raw.
	chances, err := lows.Chances(dates, forecasts, 0) // A level of 0 °C is frost.
	if err != nil {
		log.Fatal(err)
	}
	ranges, err := lows.Ranges(dates, forecasts, 10) // Leave out 10% at each end.
	if err != nil {
		log.Fatal(err)
	}
	if chances[0].Known && ranges[0].Known {
		fmt.Println(chances[0].Value, ranges[0].Low, ranges[0].High) // 1 -1 -1
	}

	if err := lows.Apply(dates, forecasts); err != nil {
		log.Fatal(err)
	}
	fmt.Println(forecasts) // [-1 3.5]
}
```

- Learn one correction for each series, such as lows, highs and `backyard.Rain`. Use °C or °F, and
  millimeters or inches, but the same unit for forecasts and readings.
- `Reports` gives each season's verdict, withheld months, errors and dry threshold. A season needs
  about two months of history before it can be corrected.
- Where a report has `ThresholdOnly`, that season's drizzle becomes zero and other rain keeps its
  amount. That's tried when there are too few wet days to learn amounts from, or when the whole
  correction fails to beat both the raw forecast and the threshold alone.
- A few withheld days can't test every amount. A curve that wins on light rain is applied to heavy
  rain too, and may be badly wrong there.
- A curve of temperatures has a point at its season's third lowest learning forecast, so three cold
  nights are enough to learn from. One or two may still be missed, and a few wrong readings can move
  the cold end. From there to the next point it's a straight line, which can still miss a few milder
  frosts.
- All years weigh the same. If you move the sensor or get a new one, **drop the history from before
  that,** or the old years will outvote the new.
- Keep the **raw** forecasts for your history, and apply a correction to them only once.
- A temperature has to be from -95 to 200, and rain at most 900, as a reading, a past forecast or a
  new one. So codes for a missing value such as -99.9 and 999 are refused, and the error gives the
  index. Corrected results have no such limit.
- Your daemon must leave out any code that's inside those limits, such as 99.9, since it can't be
  told from weather. Leave out the other days on which the station wasn't working too. A blocked
  gauge looks like dry weather.
- Look at the dry threshold after a season with little or no rain. It's never above the fifth
  highest forecast of the dates that it was learned from, so five storms that all missed you can
  still raise it enough to hide the next one. Where the whole correction is applied, fewer can
  shrink the next one, as NOTES.md shows. Neither happens at or above a storm level.
- There's nothing to save or close. Ten years of days take under a millisecond to learn, so learn
  again at startup and whenever the history grows. Goroutines may share a correction.

### Leave heavy rain alone
A history has few storms to learn from. To keep the big forecasts as they are, give a **storm
level** in your rain's unit, which is the same for all seasons:

```go
rain, err := backyard.LearnWithStormLevel(backyard.Rain, history, 20)
```

- A raw forecast at or above the level keeps its amount, to the nearest thousandth. Both are rounded
  to thousandths before they're compared. Where a season isn't corrected, the level changes nothing.
- A lower forecast is corrected as usual, but **never to more than the level,** since it would then
  come out above a higher one. If your yard gets twice its forecast, a level of 20 turns 8 into 16
  and 15 into 20, and leaves 25 as it is.
- Storms are still learned from. The withheld months are scored as you would now get them, so a
  level can change a season's errors, its verdict and which correction wins.
- A storm is never made dry. If the dry threshold would reach the level, the report gives one that's
  a thousandth below the level.
- The level has to be from 0.001 to 900. Any other gets `ErrBadStormLevel`, and a level for
  temperatures gets `ErrNotRain`.

### Chances and ranges
A forecast's **middle** is its corrected value, or the raw one if the correction was no better. Each
pair that its season learned from has a **miss**, which is the reading minus that pair's middle. A
new forecast's **outcomes** are its middle plus each of those misses.

- `Chances` gives the share of the outcomes that are at or below a level, from 0 to 1. The level has
  to be from -95 to 200. For frost it's 0 in °C, or 32 in °F.
- `Ranges` leaves out a percentage of the outcomes at each end, and gives the lowest and the highest
  that remain. That risk has to be from 1 to 49.
- **Ask before `Apply` rewrites the forecasts,** or ask about a raw copy. Neither question changes
  them, but a forecast that's already corrected would be corrected again, with no error.
- **Look at `Known` first.** It's false if the date's season has too little history, or if fewer
  than 60% of its withheld pairs were within their range at a risk of 10. The answer's numbers are
  then left at 0, which doesn't mean that the night is safe. A report has `RangesPassed`,
  `RangesTested` and `RangesHeld`, and a season that fails keeps its correction.
- **A chance of 0 or 1 only means that no past miss was large enough.** It isn't a promise, least of
  all after a short history.
- **Withheld months aren't learned from,** so frosts that only came in one give no warning. A
  forecast colder than any that was learned from is only an extrapolation, even if its chance is
  known.
- **A short history can't deliver a small risk.** After 20 learning days, about 5% of nights fall
  below even the lowest outcome, and so below the range at a risk of 1.
- A correction of rain refuses both questions with `ErrNotTemperature`. A bad level gets
  `ErrBadLevel` and a bad risk `ErrBadRisk`. Dates and forecasts are refused as by `Apply`.

## What's proved
These rules are proved for every input to the Stet library. The Go package that calls it is only
tested. The library rounds values to thousandths of a unit before it learns from them or corrects
them, and the amounts, counts and errors here are of those rounded values.

Of your forecasts:
- A season is corrected exactly when it has at least 20 days to learn from and 20 withheld, and a
  correction that's tried beats the raw forecast. That means a smaller total absolute error on the
  withheld pairs. In other seasons forecasts are left as they were, except that negative rain
  becomes zero.
- A date counts once toward those 20 days. In learning and in the errors every pair counts, so a
  date with many pairs weighs more.
- The whole correction, which changes amounts by a curve, is tried first. For rain that takes five
  learning dates with a forecast above the learned dry threshold, and it's applied exactly when it
  beats both the raw forecast and the threshold alone. A tie loses. If it isn't tried or it loses,
  rain's threshold is tried alone, against the raw forecast.
- No amount of rain above the threshold is changed unless the correction brought at least one
  withheld forecast above the threshold nearer to its reading.
- The correction that's applied is the one that was tested, and it was fitted without the withheld
  months.
- For the same date, a higher forecast never gives a lower result.
- If every learning pair up to the third lowest forecast had a frost, then a curve that's applied
  never puts a forecast that low above freezing.
- Rain is never negative, and a rain forecast from -1 to 0 always becomes zero. Where rain is
  corrected, a forecast at or below the reported dry threshold becomes exactly zero.
- Where a report says that only the threshold is applied, a forecast above it keeps its amount.

Of a storm level:
- A forecast at or above it is never lowered by more than rounding, in any season. Where the season
  is corrected, it keeps its amount, to the nearest thousandth.
- In a corrected season, a forecast below the level gets the correction that won, but never comes
  out above the level.
- With no level, no forecast is treated as a storm, and no result is held down.
- The level changes nothing in how the corrections are fitted, or the order that they're tried in.
  Each is tested with the level, just as it would be applied. So a level can change which one wins,
  or whether any does, and with that what lighter rain becomes.

Of chances and ranges:
- You get an answer for each date, in order, and it's known exactly when its season's report says
  that it passed.
- A season of temperatures passes exactly when it has enough days for a test, and at least 60% of
  its withheld pairs are within their range at a risk of 10. Rain never passes. A report says how
  many pairs were tested and how many were within range, or 0 and 0 if there was no such test.
- The misses are those of the learning pairs, one for each, and none is from a withheld month. A
  middle is the corrected forecast, or the rounded raw one where no correction is applied.
- A chance is the share of the outcomes at or below the level. It's 0 only if none is, and 1 only if
  all are.
- A range runs from the lowest to the highest outcome that remains once the risk's percentage of
  them, rounded down to a whole number, is left out at each end.
- For the same date, a higher forecast never gives a higher chance or lowers either end of the
  range. A higher level never gives a lower chance, and a smaller risk never narrows the range.

Of what's learned:
- Each season learns from its own months, and withholds the 2nd, 6th, 10th and so on of those that
  have any history. A past rain forecast below zero counts as zero.
- The learned threshold makes as many of the learning forecasts dry as there were dry readings, or
  comes as near to that as any threshold of zero or more can. If several come as near, it's the
  lowest.
- The dry threshold that's applied is the learned one or the fifth highest forecast of the learning
  dates, whichever is lower. Each date counts once, at its highest. If that reaches the storm level,
  it's a thousandth below the level instead.
- The curve matches forecasts to readings by rank. The n learning forecasts are sorted and cut into
  about √n bands, and the middle one of each gives a point, with the reading of the same rank. Equal
  forecasts share their middle rank. For rain the curve starts from zero at the threshold, and only
  the forecasts above that are cut into bands.
- A curve of temperatures has one more point, its lowest, at the third lowest learning forecast,
  unless a band has one there already. Every pair takes a place in that order, and the point's
  reading is found by rank too.
- Between two points the curve is a straight line, rounded down. Past either end, a forecast is
  shifted by as much as at that end.
- A report gives its season's verdict, numbers of days and dry threshold, whether the threshold is
  applied alone, and its withheld months, oldest first.

Of bad input:
- The library refuses a call exactly when a value is NaN or outside the ranges in NOTES.md, when the
  arrays' sizes differ, when temperatures are given a storm level, or when a correction of rain is
  asked for chances or ranges. It then changes no forecast and says which it was, with the index of
  the first bad forecast or reading if that was the cause.
- It never panics, though it can run out of memory.

The proofs take Stet's standard library as correct. They don't show that a correction which won its
test will help with future weather, or that frost will come as often as its chance says. A season
wins or passes as a whole, so it can still be badly wrong about its rare frosts or storms.
REVIEWS.md has examples.

## What's only tested
- That the method works: it finds made-up frost hollows and drizzle in years that it never saw. In
  such years its chances add up to about the number of frosts, and about 80% of nights are within
  their range at a risk of 10. It hasn't been tried on a real station's records.
- The division that turns a report's errors into means. The sums and the count are proved, and the
  corrected sum is that of the correction that's applied, or if none is, of the last one tried.
- That a history's order doesn't matter.
- The Go package. It reads each date in its own location, checks the dates at run time, and converts
  values, answers, errors and reports. Its tests include concurrent calls and a million days of
  history.

The tests also compare the whole library with a slow, plain version, on short and gappy histories.
To check everything, run `stet prove --thorough` and then `stet test --thorough --scripts`.

NOTES.md has the finer rules.
