# Forecasts for One Backyard
A regional forecast can be wrong about one garden in the same way year after year. It may always be
too warm for a frosty hollow, or predict drizzle that never arrives. This library lets a Go program
correct that. You give it past forecasts paired with your own station's readings, and it learns a
correction for each season. It then rewrites new forecasts in place, but only in the seasons where
the correction beat the raw forecast in a test. For temperatures it also gives the chance of frost,
and how cold or warm it may well get. Sensors, downloads and storage stay with your program.

## Build and run
You need Stet, Go 1.24 or later, and a C compiler for cgo.

```sh
stet release backyard.stet --lib c -o hosts/go/lib
cd hosts/go
go run ./demo
```

The demo learns from three years of made-up weather, and ends with this:

```
The week ahead       low, °C       rain, mm    chance of frost    likely range
  Mon Apr 06      8.4 ->  6.5    6.5 ->  5.0                0%     5.3 to  7.9
  Tue Apr 07      6.1 ->  3.8    0.4 ->  0.0                0%     2.6 to  5.2
  Wed Apr 08      2.9 -> -1.2    0.0 ->  0.0               89%    -2.4 to  0.2   frost
  Thu Apr 09      1.8 -> -2.6    0.2 ->  0.0              100%    -3.8 to -1.2   frost
  Fri Apr 10      4.6 ->  1.5    0.7 ->  0.0                7%     0.3 to  2.9
  Sat Apr 11      7.7 ->  5.4    3.1 ->  2.4                0%     4.2 to  6.8
  Sun Apr 12     11.2 ->  9.9   14.0 -> 10.8                0%     8.7 to 11.3
```

## Use it from your daemon
Build the library as above. Then run this in your own module, with the path to this project:

```sh
go mod edit -require backyard@v0.0.0 -replace backyard=../backyard/hosts/go
```

This program learns a correction of overnight lows, asks about frost, and corrects two forecasts:

```go
package main

import (
	"fmt"
	"log"
	"time"

	"backyard"
)

func main() {
	// A year in which the garden was always 3 degrees colder than the forecast.
	var history []backyard.Pair
	for i := range 365 {
		date, forecast := time.Date(2026, 1, 1+i, 0, 0, 0, 0, time.Local), float64(i%10)
		history = append(history, backyard.Pair{Date: date, Forecast: forecast, Reading: forecast - 3})
	}

	lows, err := backyard.Learn(backyard.Temperature, history)
	if err != nil {
		log.Fatal(err)
	}

	forecasts := []float64{2, 6.5}
	dates := []time.Time{time.Now(), time.Now().AddDate(0, 0, 1)}

	// Ask first, while the forecasts are still raw.
	chances, err := lows.Chances(dates, forecasts, 0) // A level of 0 °C is frost.
	if err != nil {
		log.Fatal(err)
	}
	ranges, err := lows.Ranges(dates, forecasts, 10) // Leave out 10% at each end.
	if err != nil {
		log.Fatal(err)
	}
	if chances[0].Known && ranges[0].Known {
		fmt.Println(chances[0].Value, ranges[0].Low, ranges[0].High) // 1 -1 -1
	}

	if err := lows.Apply(dates, forecasts); err != nil {
		log.Fatal(err)
	}
	fmt.Println(forecasts) // [-1 3.5]
}
```

### What your daemon has to do
1. Learn one correction for each series, such as lows, highs and `backyard.Rain`. Use °C or °F, and
   millimeters or inches, but the same unit for forecasts and readings. A season needs about two
   months of history before it can be corrected.
2. Keep the **raw** forecasts for your history, and give each pair once.
3. Leave out the days on which the station wasn't working, and any code for a missing value. If you
   move the sensor or get a new one, drop the history from before that.
4. Learn again at startup and whenever the history grows. Ten years of days take under a
   millisecond. There's nothing to save or close, and goroutines may share a correction.
5. Ask for chances and ranges before you call `Apply`, or ask about a raw copy. Call `Apply` only
   once on each forecast.
6. Look at `Reports`, which gives each season's verdict, the months and errors of its test, and for
   rain the dry threshold. A forecast at or below that threshold becomes zero.

A temperature has to be from -95 to 200. Rain has to be from 0 to 900, though its forecast may be as
low as -1, which counts as zero. So NaN and codes such as -99.9 and 999 are refused. A date has to
be in the years 0 to 9999, and can't be Go's zero time. One bad date or value refuses the whole
call, and the `ValueError` gives its index. Corrected results may lie beyond these ranges.

### Ask about frost
- `Chances` gives the chance of a reading at or below a level, as a number from 0 to 1. For frost
  the level is 0 in °C, or 32 in °F. One that's not from -95 to 200 gets `ErrBadLevel`.
- `Ranges` says how cold and how warm it may well get. Its risk is the percentage to leave out at
  each end. One that's not from 1 to 49 gets `ErrBadRisk`.
- **Look at an answer's `Known` first.** It's false if the date's season has too little history, or
  if its ranges failed their test. The numbers are then left at 0, which doesn't mean that the night
  is safe. A report shows that test in `RangesPassed`, `RangesTested` and `RangesHeld`.

Both questions refuse the same dates and forecasts as `Apply` does. A correction of rain refuses
them with `ErrNotTemperature`.

### Leave heavy rain alone
A history has few storms to learn from. To keep the big forecasts as they are, give a **storm
level** in your rain's unit, which is the same for all seasons:

```go
rain, err := backyard.LearnWithStormLevel(backyard.Rain, history, 20)
```

A raw forecast at or above the level then keeps its amount, to the nearest thousandth. A lower one
is corrected as usual, but never to more than the level, since it would then come out above a higher
one. A level that's not from 0.001 to 900 gets `ErrBadStormLevel`, and a level for temperatures gets
`ErrNotRain`.

## How it works
The library rounds values to thousandths of a unit, and treats each season by itself. The seasons
are December to February, March to May, June to August and September to November.

**It splits the history.** Of a season's months that have any history, the 2nd, 6th, 10th and so on
are *withheld* for the test. The rest have its *learning* dates and pairs. Each side needs 20 dates,
or the verdict is "too little history". A date counts once toward that, and in a report's numbers of
days, however many pairs it has. In the curve, the errors and the misses below, every pair counts.

**It fits a curve,** which matches forecasts to readings by rank. The n learning forecasts are
sorted and cut into about √n bands. The middle one of each band gives a point, with the reading of
the same rank, and equal forecasts share their middle rank. Temperatures also get a point at the
third lowest forecast, unless a band has one there already. Between two points the curve is a
straight line, rounded down. Past either end, a forecast is shifted by as much as at that end.

**For rain it learns a dry threshold.** That makes as many learning forecasts dry as there were dry
readings, or comes as near as any threshold of zero or more can. If several come as near, it's the
lowest. The curve starts from zero there, and only the forecasts above it are cut into bands. So
rain has two corrections to choose from:
- The *whole correction* is the threshold with the curve. It's only tried if five learning dates
  have a forecast above the threshold.
- The *threshold alone* makes drizzle zero, and lets other rain keep its amount. If fewer than five
  learning dates have a forecast at or above the threshold, it's lowered just until five do. A
  report has `ThresholdOnly` where this one is applied.

**It tests them.** To *beat* something is to have a smaller total absolute error on the withheld
pairs, so a tie loses. A curve of temperatures is applied if it beats the raw forecast. Rain gets
the whole correction if that beats both the raw forecast and the threshold alone. Otherwise it gets
the threshold alone, if that beats the raw forecast. If nothing wins, the verdict is "no better".

**A storm level is part of the test.** It changes nothing in how the corrections are fitted or which
are tried, so storms are still learned from. But each is scored just as it would be applied, so a
level can change the errors, the verdict and which correction wins. A storm is never made dry. If
the dry threshold would reach the level, the one that's reported is a thousandth below it.

**Chances and ranges come from past misses.** A forecast's *middle* is its corrected value, or the
raw one if the correction was no better. Each learning pair has a *miss*, which is its reading minus
its middle. A new forecast's *outcomes* are its middle plus each of those misses. Its chance is the
share of them that are at or below the level. Its range runs from the lowest to the highest that
remain once the risk's percentage of them, rounded down, is left out at each end. A season only
gives these answers if at least 60% of its withheld pairs are within their range at a risk of 10.
One that fails keeps its correction.

## Limits
The library can't tell when its input is wrong in these ways, and gives no error:
- **A history that's given twice can change the answers,** though its report has the same numbers of
  days. Every pair counts, so two cold nights become four, and a forecast of 3 may become -2 in
  place of 2. In the same way, a date with many pairs weighs more than the others.
- **A forecast that's already corrected is taken for a raw one.** `Apply`, `Chances` and `Ranges`
  all correct it again.
- Bad readings are learned as weather. That goes for a code such as 99.9, which is within the
  accepted range, for a blocked gauge, which looks like dry weather, and for the wrong unit.
- All years weigh the same, so the years before a sensor moved will outvote the new ones.

A test on a few months can only show so much:
- A correction that won may not help with future weather. It needs no margin, so a narrow win may be
  luck. The method hasn't been tried on a real station's records.
- A season wins or passes as a whole, so it can still be badly wrong about its rare frosts or
  storms.
- Seasons aren't blended. An answer can jump on the first day of one, and a frost that's unusual for
  its season may be corrected too little.
- A month is withheld however few days it has, so a short 2nd month can leave a season uncorrected
  until its 6th.

Frost can still take you by surprise:
- Three cold nights are enough to learn from, but one or two may be missed, and a few wrong readings
  can move the curve's cold end. The straight line from there to the next point can miss a few
  milder frosts.
- Withheld months aren't learned from, so frosts that only came in one give no warning. A forecast
  colder than any that was learned from is only an extrapolation, even if its chance is known.
- **Frost needn't come as often as its chance says.** A chance of 0 or 1 only means that no past
  miss was large enough. It isn't a promise, least of all after a short history.
- A short history can't deliver a small risk. After 20 learning days, about 5% of nights fall below
  even the lowest outcome, and so below the range at a risk of 1.

So can heavy rain, if it's below your storm level or you have none:
- A few withheld days can't test every amount. A curve that wins on light rain is applied to heavy
  rain too, and may be badly wrong there.
- **Five storms that all missed you can raise the dry threshold enough to hide the next one,** so
  look at it after a season with little or no rain.
- Fewer can shrink the next one through the curve. Take a June with six dates above the threshold,
  two of them missed forecasts of 25 mm, and a July of dry drizzle with one day of light rain. If
  the curve helps on that day, it wins, and 25 becomes 2.

A storm level has a cost too, in a yard that's wetter than its forecast. If yours gets twice as
much, a level of 20 turns 8 into 16, but 15 into only 20, and it leaves 25 as it is.

## What's proved
It's proved, for every input, that the Stet library learns, tests and answers as "How it works"
says. The rules below are proved too. Their amounts and errors are those of the rounded values.
- The correction that's applied is the one that won its test, and it was fitted without the withheld
  months. In other seasons forecasts are left as they were, except that negative rain becomes zero.
- For the same date, a higher forecast never gives a lower result.
- If every learning pair up to the third lowest forecast had a frost, then a curve that's applied
  never puts a forecast that low above freezing.
- Rain is never negative, and a forecast from -1 to 0 always becomes zero. Where rain is corrected,
  a forecast at or below the reported dry threshold becomes exactly zero. That threshold is never
  above the fifth highest forecast of the learning dates.
- No amount of rain above the threshold is changed unless the correction brought at least one
  withheld forecast above the threshold nearer to its reading.
- A forecast at or above the storm level is never lowered by more than rounding. In a corrected
  season it keeps its amount, and a lower one gets the correction that won, up to the level. With no
  level, no result is held down.
- Each date gets a chance or a range, in order, which is known exactly when its season's report says
  that it passed. A chance is 0 only if no outcome is at or below the level, and 1 only if all are.
- For the same date, a higher forecast never gives a higher chance or lowers either end of the
  range. A higher level never gives a lower chance, and a smaller risk never narrows the range.
- A report gives its season's verdict, numbers of days, withheld months and dry threshold, whether
  that's applied alone, and how many ranges were tested and held.
- A call is refused exactly when a value, a level or a risk is outside the ranges above, when the
  numbers of dates and forecasts differ, when temperatures are given a storm level, or when rain is
  asked for chances or ranges. It then changes no forecast and says which it was, with the index of
  the first bad forecast or reading if that was the cause.
- The library never panics, though it can run out of memory.

The proofs take Stet's standard library as correct.

## What's only tested
- The method works on made-up weather. It finds frost hollows and drizzle in years that it never
  saw. In such years its chances add up to about the number of frosts, and about 80% of nights are
  within their range at a risk of 10.
- A report's errors are means. Their sums and their count are proved, but the division isn't.
- A history's order doesn't matter.
- The Go package reads each date in its own location, checks the dates, and converts values,
  answers, errors and reports. None of it is proved. Its tests include concurrent calls and a
  million days of history.

The tests also compare the whole library with a slow, plain version, on short and gappy histories.
To check everything, run `stet prove --thorough` and then `stet test --thorough --scripts`.

NOTES.md has the rules that must always hold and a few finer ones, and AGENTS.md shows a programmer
around the code.
