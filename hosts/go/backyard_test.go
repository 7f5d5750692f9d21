package backyard_test

import (
	"errors"
	"math"
	"reflect"
	"runtime"
	"slices"
	"sync"
	"testing"
	"time"

	"backyard"
)

func date(year int, month time.Month, day int) time.Time {
	return time.Date(year, month, day, 0, 0, 0, 0, time.UTC)
}

// history returns days from the start of 2022, with forecasts that cycle from 0 to 9.
func history(days int, reading func(day time.Time, forecast float64) float64) []backyard.Pair {
	pairs := make([]backyard.Pair, days)
	for i := range pairs {
		day, forecast := date(2022, 1, 1+i), float64(i%10)
		pairs[i] = backyard.Pair{Date: day, Forecast: forecast, Reading: reading(day, forecast)}
	}
	return pairs
}

// coldSpring is 3 degrees under the forecast from March to May, and otherwise agrees with it.
func coldSpring(day time.Time, forecast float64) float64 {
	if time.March <= day.Month() && day.Month() <= time.May {
		return forecast - 3
	}
	return forecast
}

// drizzle is dry on the days whose forecast is 2 or less.
func drizzle(_ time.Time, forecast float64) float64 { return max(forecast-2, 0) }

func learn(t *testing.T, quantity backyard.Quantity, pairs []backyard.Pair) *backyard.Correction {
	t.Helper()
	correction, err := backyard.Learn(quantity, pairs)
	if err != nil {
		t.Fatal(err)
	}
	return correction
}

func expectApplied(t *testing.T, c *backyard.Correction, dates []time.Time, raw, want []float64) {
	t.Helper()
	if err := c.Apply(dates, raw); err != nil || !slices.Equal(raw, want) {
		t.Errorf("got %v and error %v, want %v", raw, err, want)
	}
}

func expectValueError(t *testing.T, err error, field string, index int) {
	t.Helper()
	var got *backyard.ValueError
	if !errors.As(err, &got) || *got != (backyard.ValueError{Field: field, Index: index}) {
		t.Errorf("got error %v, want one for the %s at %d", err, field, index)
	}
}

func TestOnlyASeasonThatWonIsRewritten(t *testing.T) {
	lows := learn(t, backyard.Temperature, history(730, coldSpring))
	dates := []time.Time{date(2027, 2, 28), date(2027, 3, 1)}
	expectApplied(t, lows, dates, []float64{1.23456, 2}, []float64{1.23456, -1})
}

func TestDrizzleBecomesZero(t *testing.T) {
	rain := learn(t, backyard.Rain, history(730, drizzle))
	dates := slices.Repeat([]time.Time{date(2027, 7, 1)}, 5)
	expectApplied(t, rain, dates, []float64{-0.01, 0.4, 2, 2.5, 40}, []float64{0, 0, 0, 0.5, 38})
}

func TestADateIsReadInItsOwnLocation(t *testing.T) {
	lows := learn(t, backyard.Temperature, history(730, coldSpring))
	march := time.Date(2027, 3, 1, 6, 0, 0, 0, time.FixedZone("east", 13*60*60))
	expectApplied(t, lows, []time.Time{march, march.UTC()}, []float64{2, 2}, []float64{-1, 2})
}

func TestAHistorysDatesAreReadInTheirOwnLocation(t *testing.T) {
	pairs := history(730, coldSpring)
	want, err := learn(t, backyard.Temperature, pairs).Reports()
	if err != nil {
		t.Fatal(err)
	}

	// In UTC, the first of these is the day before and the second is the day after. No one zone gives
	// both their own dates, so this also catches a conversion to the machine's zone.
	for _, place := range []struct{ offset, hour int }{{13, 0}, {-12, 23}} {
		zone := time.FixedZone("", place.offset*60*60)
		local := slices.Clone(pairs)
		for i, pair := range pairs {
			year, month, day := pair.Date.Date()
			local[i].Date = time.Date(year, month, day, place.hour, 30, 0, 0, zone)
		}
		got, err := learn(t, backyard.Temperature, local).Reports()
		if err != nil || !reflect.DeepEqual(got, want) {
			t.Errorf("at UTC%+d, got %+v and error %v, want %+v", place.offset, got, err, want)
		}
	}
}

func TestTheYearsRunFrom0To9999(t *testing.T) {
	lows, day := learn(t, backyard.Temperature, history(730, coldSpring)), date(2027, 4, 1)
	for _, good := range []time.Time{date(0, 1, 1), date(1, 1, 2), date(9999, 12, 31)} {
		learn(t, backyard.Temperature, []backyard.Pair{{Date: good}})
		expectApplied(t, lows, []time.Time{day, good}, []float64{2, 2}, []float64{-1, 2})
	}
	for _, bad := range []time.Time{date(-1, 12, 31), {}, date(10000, 1, 1)} {
		_, err := backyard.Learn(backyard.Temperature, []backyard.Pair{{Date: day}, {Date: bad}})
		expectValueError(t, err, "date", 1)
		expectValueError(t, lows.Apply([]time.Time{day, bad}, []float64{2, 2}), "date", 1)
	}
}

func TestEmptyInputIsAccepted(t *testing.T) {
	lows := learn(t, backyard.Temperature, nil)
	expectApplied(t, lows, nil, nil, nil)
	expectApplied(t, lows, []time.Time{date(2027, 1, 1)}, []float64{4}, []float64{4})
}

func TestBadHistoryIsRefused(t *testing.T) {
	for field, spoil := range map[string]func(*backyard.Pair){
		"date":     func(pair *backyard.Pair) { pair.Date = time.Time{} },
		"forecast": func(pair *backyard.Pair) { pair.Forecast = math.NaN() },
		"reading":  func(pair *backyard.Pair) { pair.Reading = -0.1 },
	} {
		pairs := history(30, drizzle)
		spoil(&pairs[17])
		_, err := backyard.Learn(backyard.Rain, pairs)
		expectValueError(t, err, field, 17)
	}
	if _, err := backyard.Learn(backyard.Quantity(7), nil); err == nil {
		t.Error("an unknown quantity was accepted")
	}
}

func TestAHistorysFaultsAreNamedInOrder(t *testing.T) {
	pairs := []backyard.Pair{{Date: date(2026, 3, 1), Forecast: -99.9, Reading: -99.9}}
	_, err := backyard.Learn(backyard.Temperature, pairs)
	expectValueError(t, err, "forecast", 0)

	_, err = backyard.Learn(backyard.Temperature, append(pairs, backyard.Pair{}))
	expectValueError(t, err, "date", 1)
}

func TestACodeForAMissingReadingIsRefused(t *testing.T) {
	for quantity, code := range map[backyard.Quantity]float64{
		backyard.Temperature: -99.9,
		backyard.Rain:        999,
	} {
		pairs := history(60, drizzle)
		pairs[22].Reading = code
		_, err := backyard.Learn(quantity, pairs)
		expectValueError(t, err, "reading", 22)
	}
}

func TestValuesReachTheLibraryExactly(t *testing.T) {
	day, tooHot := date(2027, 4, 1), math.Nextafter(200, 999)
	lows := learn(t, backyard.Temperature, []backyard.Pair{{Date: day, Forecast: 200, Reading: 200}})
	expectApplied(t, lows, []time.Time{day}, []float64{200}, []float64{200})
	expectValueError(t, lows.Apply([]time.Time{day}, []float64{tooHot}), "forecast", 0)

	_, err := backyard.Learn(backyard.Temperature, []backyard.Pair{{Date: day, Forecast: tooHot}})
	expectValueError(t, err, "forecast", 0)
	_, err = backyard.Learn(backyard.Temperature, []backyard.Pair{{Date: day, Reading: tooHot}})
	expectValueError(t, err, "reading", 0)
}

func TestARefusedCallChangesNothing(t *testing.T) {
	lows := learn(t, backyard.Temperature, history(730, coldSpring))
	day, forecasts := date(2027, 4, 1), []float64{1, 2, -999}

	expectValueError(t, lows.Apply([]time.Time{day, day, day}, forecasts), "forecast", 2)
	expectValueError(t, lows.Apply([]time.Time{day, date(10000, 1, 1)}, forecasts[:2]), "date", 1)
	if err := lows.Apply([]time.Time{day}, forecasts[:2]); err != backyard.ErrSizesDiffer {
		t.Errorf("got error %v for too few dates", err)
	}
	for _, unlearned := range []*backyard.Correction{nil, {}} {
		if err := unlearned.Apply([]time.Time{day}, forecasts[:1]); err != backyard.ErrNotLearned {
			t.Errorf("got error %v without learning", err)
		}
	}
	if !slices.Equal(forecasts, []float64{1, 2, -999}) {
		t.Errorf("the forecasts became %v", forecasts)
	}
}

func TestGoroutinesShareACorrectionWhileOthersAreCollected(t *testing.T) {
	shared := *learn(t, backyard.Temperature, history(730, coldSpring))
	dates := []time.Time{date(2027, 4, 1)}
	var group sync.WaitGroup
	for range 8 {
		group.Add(1)
		go func() {
			defer group.Done()
			for range 30 {
				own, err := backyard.Learn(backyard.Rain, history(730, drizzle))
				if err != nil {
					t.Error(err)
				}
				runtime.GC()
				expectApplied(t, &shared, dates, []float64{5}, []float64{2})
				expectCertain(t, &shared, dates, []float64{5}, []float64{2})
				expectApplied(t, own, dates, []float64{5}, []float64{3})
			}
		}()
	}
	group.Wait()
}

func TestAMillionDays(t *testing.T) {
	pairs := history(1_000_000, coldSpring)
	lows := learn(t, backyard.Temperature, pairs)
	dates, forecasts := make([]time.Time, len(pairs)), make([]float64, len(pairs))
	readings := make([]float64, len(pairs))
	for i, pair := range pairs {
		dates[i], forecasts[i], readings[i] = pair.Date, pair.Forecast, pair.Reading
	}
	expectCertain(t, lows, dates, forecasts, readings)
	if err := lows.Apply(dates, forecasts); err != nil {
		t.Fatal(err)
	}
	for i, pair := range pairs {
		if forecasts[i] != pair.Reading {
			t.Fatalf("%v became %v", pair, forecasts[i])
		}
	}
}
