package backyard_test

import (
	"math"
	"reflect"
	"slices"
	"testing"
	"time"

	"backyard"
)

// run is a number of days that have the same reading.
type run struct {
	days    int
	reading float64
}

var scattered = []run{{3, -3}, {6, 0}, {12, 2}, {6, 3}, {3, 5}}

// spring learns from a scattered March, and withholds this April. Every forecast is 5.
func spring(t *testing.T, april []run) *backyard.Correction {
	t.Helper()
	var pairs []backyard.Pair
	for month, runs := range map[time.Month][]run{time.March: scattered, time.April: april} {
		day := date(2026, month, 1)
		for _, run := range runs {
			for range run.days {
				pairs = append(pairs, backyard.Pair{Date: day, Forecast: 5, Reading: run.reading})
				day = day.AddDate(0, 0, 1)
			}
		}
	}
	return learn(t, backyard.Temperature, pairs)
}

func TestTheRangesTestIsReported(t *testing.T) {
	for held, passed := range map[int]bool{17: false, 18: true} {
		reports, err := spring(t, []run{{held, 2}, {30 - held, -3}}).Reports()
		if err != nil {
			t.Fatal(err)
		}
		got := reports[backyard.MarToMay]
		if got.RangesPassed != passed || got.RangesHeld != held || got.RangesTested != 30 {
			t.Errorf("with %d of 30 in range, got %+v", held, got)
		}
	}
}

func april10(count int) []time.Time { return slices.Repeat([]time.Time{date(2027, 4, 10)}, count) }

func TestChancesComeInOrderAndChangeNoForecast(t *testing.T) {
	dates := append(april10(6), date(2027, 6, 1), date(2027, 5, 31))
	raw := []float64{0, 3, 5, 5.001, 8, 8.001, 5, 5}
	want := []backyard.Chance{
		known(1), known(0.7), known(0.3), known(0.1), known(0.1), known(0), {Known: false}, known(0.3),
	}

	forecasts := slices.Clone(raw)
	got, err := spring(t, scattered).Chances(dates, forecasts, 0)
	if err != nil || !slices.Equal(got, want) || !slices.Equal(forecasts, raw) {
		t.Errorf("got %v and error %v, want %v, and the forecasts are %v", got, err, want, forecasts)
	}
}

func known(chance float64) backyard.Chance { return backyard.Chance{Known: true, Value: chance} }

func TestALevelIsFromMinus95To200(t *testing.T) {
	lows := spring(t, scattered)
	for level, want := range map[float64]float64{-95: 0, -3: 0.1, 200: 1} {
		got, err := lows.Chances(april10(1), []float64{5}, level)
		if err != nil || !slices.Equal(got, []backyard.Chance{known(want)}) {
			t.Errorf("at %v, got %v and error %v, want %v", level, got, err, want)
		}
	}
	for _, level := range []float64{-95.001, math.Nextafter(200, 999), 200.001, math.NaN()} {
		got, err := lows.Chances(april10(1), []float64{5}, level)
		if got != nil || err != backyard.ErrBadLevel {
			t.Errorf("at %v, got %v and error %v", level, got, err)
		}
	}
}

// expectRefusals tries the refusals that both questions share.
func expectRefusals[Answer any](
	t *testing.T, ask func(*backyard.Correction, []time.Time, []float64) ([]Answer, error),
) {
	lows, rain := spring(t, scattered), learn(t, backyard.Rain, history(730, drizzle))
	badDates := append(april10(1), time.Time{})
	for _, c := range []struct {
		correction *backyard.Correction
		dates      []time.Time
		forecasts  []float64
		want       error
	}{
		{lows, nil, nil, nil},
		{lows, april10(2), []float64{5, -99.9}, &backyard.ValueError{Field: "forecast", Index: 1}},
		{lows, badDates, []float64{5, 5}, &backyard.ValueError{Field: "date", Index: 1}},
		{lows, april10(2), []float64{5}, backyard.ErrSizesDiffer},
		{rain, april10(1), []float64{5}, backyard.ErrNotTemperature},
		{rain, nil, nil, backyard.ErrNotTemperature},
		{nil, nil, nil, backyard.ErrNotLearned},
		{new(backyard.Correction), nil, nil, backyard.ErrNotLearned},
	} {
		got, err := ask(c.correction, c.dates, c.forecasts)
		if len(got) != 0 || !reflect.DeepEqual(err, c.want) {
			t.Errorf("for %v, got %v and error %v, want error %v", c.forecasts, got, err, c.want)
		}
	}
}

func TestChancesAreRefused(t *testing.T) {
	expectRefusals(t, func(
		c *backyard.Correction, dates []time.Time, forecasts []float64,
	) ([]backyard.Chance, error) {
		return c.Chances(dates, forecasts, 0)
	})
}

func between(low, high float64) backyard.Range {
	return backyard.Range{Known: true, Low: low, High: high}
}

func TestRangesComeInOrderAndChangeNoForecast(t *testing.T) {
	dates := []time.Time{date(2027, 4, 10), date(2027, 6, 1), date(2027, 5, 31)}
	raw := []float64{-95, 5, 5}
	want := []backyard.Range{between(-100, -97), {Known: false}, between(0, 3)}

	forecasts := slices.Clone(raw)
	got, err := spring(t, scattered).Ranges(dates, forecasts, 10)
	if err != nil || !slices.Equal(got, want) || !slices.Equal(forecasts, raw) {
		t.Errorf("got %v and error %v, want %v, and the forecasts are %v", got, err, want, forecasts)
	}
}

func TestARiskIsFrom1To49(t *testing.T) {
	// A forecast of 3 is corrected to 0, so the narrowest range has to be told from an unknown one.
	lows := spring(t, scattered)
	for risk, want := range map[int]backyard.Range{1: between(-5, 3), 49: between(0, 0)} {
		got, err := lows.Ranges(april10(1), []float64{3}, risk)
		if err != nil || !slices.Equal(got, []backyard.Range{want}) {
			t.Errorf("at %v, got %v and error %v, want %v", risk, got, err, want)
		}
	}

	// The last two would pass for 10 in a narrower integer.
	for _, risk := range []int{0, 50, -1, 266, math.MinInt + 10} {
		got, err := lows.Ranges(april10(1), []float64{3}, risk)
		if got != nil || err != backyard.ErrBadRisk {
			t.Errorf("at %v, got %v and error %v", risk, got, err)
		}
	}
}

func TestRangesAreRefused(t *testing.T) {
	expectRefusals(t, func(
		c *backyard.Correction, dates []time.Time, forecasts []float64,
	) ([]backyard.Range, error) {
		return c.Ranges(dates, forecasts, 10)
	})
}

func TestAQuestionsFaultsAreNamedInOrder(t *testing.T) {
	lows, rain := learn(t, backyard.Temperature, nil), learn(t, backyard.Rain, nil)
	oneUnset, forecasts := append(april10(1), time.Time{}), []float64{-99.9}
	badDate := &backyard.ValueError{Field: "date", Index: 1}
	badForecast := &backyard.ValueError{Field: "forecast", Index: 0}

	// Each row mends the fault that the one before it named.
	for i, c := range []struct {
		correction              *backyard.Correction
		dates                   []time.Time
		level                   float64
		risk                    int
		fromChances, fromRanges error
	}{
		{nil, oneUnset, 999, 0, backyard.ErrNotLearned, backyard.ErrNotLearned},
		{rain, oneUnset, 999, 0, badDate, badDate},
		{rain, april10(2), 999, 0, backyard.ErrNotTemperature, backyard.ErrNotTemperature},
		{lows, april10(2), 999, 0, backyard.ErrBadLevel, backyard.ErrBadRisk},
		{lows, april10(2), 0, 10, backyard.ErrSizesDiffer, backyard.ErrSizesDiffer},
		{lows, april10(1), 0, 10, badForecast, badForecast},
	} {
		chances, err := c.correction.Chances(c.dates, forecasts, c.level)
		if chances != nil || !reflect.DeepEqual(err, c.fromChances) {
			t.Errorf("in row %d, got %v and error %v, want error %v", i, chances, err, c.fromChances)
		}
		ranges, err := c.correction.Ranges(c.dates, forecasts, c.risk)
		if ranges != nil || !reflect.DeepEqual(err, c.fromRanges) {
			t.Errorf("in row %d, got %v and error %v, want error %v", i, ranges, err, c.fromRanges)
		}
	}
}

// expectCertain asks both questions of a correction that has never missed.
func expectCertain(t *testing.T, c *backyard.Correction, dates []time.Time, raw, want []float64) {
	t.Helper()
	chances, chancesErr := c.Chances(dates, raw, 0)
	ranges, rangesErr := c.Ranges(dates, raw, 10)
	if len(chances) != len(want) || len(ranges) != len(want) {
		t.Errorf("got too few answers, and errors %v and %v", chancesErr, rangesErr)
		return
	}
	for i, low := range want {
		chance := known(0)
		if low <= 0 {
			chance = known(1)
		}
		if chances[i] != chance || ranges[i] != between(low, low) {
			t.Errorf("at %d, got %v and %v for a certain %v", i, chances[i], ranges[i], low)
			return
		}
	}
}
