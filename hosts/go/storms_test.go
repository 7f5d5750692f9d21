package backyard_test

import (
	"math"
	"reflect"
	"slices"
	"testing"
	"time"

	"backyard"
)

// halvedSummer returns a June and a July whose drizzle never came, and whose other rain was half of
// its forecast.
func halvedSummer() []backyard.Pair {
	var pairs []backyard.Pair
	for _, month := range []time.Month{time.June, time.July} {
		for i := range 30 {
			pairs = append(pairs, backyard.Pair{
				Date:     date(2026, month, 1+i),
				Forecast: []float64{0.4, 10, 30}[i/10],
				Reading:  []float64{0, 5, 15}[i/10],
			})
		}
	}
	return pairs
}

func learnWithStormLevel(t *testing.T, pairs []backyard.Pair, level float64) *backyard.Correction {
	t.Helper()
	correction, err := backyard.LearnWithStormLevel(backyard.Rain, pairs, level)
	if err != nil {
		t.Fatal(err)
	}
	return correction
}

func TestOnlyAStormLevelLeavesStormsAlone(t *testing.T) {
	dates := slices.Repeat([]time.Time{date(2027, 7, 10)}, 6)
	for rain, want := range map[*backyard.Correction][]float64{
		learnWithStormLevel(t, halvedSummer(), 20):  {0, 5, 9.999, 20, 30, 900},
		learnWithStormLevel(t, halvedSummer(), 900): {0, 5, 9.999, 10, 15, 900},
		learn(t, backyard.Rain, halvedSummer()):     {0, 5, 9.999, 10, 15, 885},
	} {
		expectApplied(t, rain, dates, []float64{0.4, 10, 19.999, 20, 30, 900}, want)
	}
}

func TestAReportScoresStormsAsTheyWereForecast(t *testing.T) {
	want := backyard.Report{
		Season: backyard.JunToAug, Verdict: backyard.Applied,
		LearningDays: 30, WithheldDays: 30,
		WithheldMonths: []backyard.Month{{Year: 2026, Month: time.July}},
		RawError:       6.8, CorrectedError: 5, DryThreshold: 0.4,
	}

	got, err := learnWithStormLevel(t, halvedSummer(), 20).Reports()
	if err != nil || !reflect.DeepEqual(got[backyard.JunToAug], want) {
		t.Errorf("got %+v and error %v, want %+v in summer", got, err, want)
	}
}

func TestABadStormLevelIsRefused(t *testing.T) {
	learnWithStormLevel(t, nil, 0.001)
	learnWithStormLevel(t, nil, 900)
	for _, level := range []float64{0, 0.0009, -1, 900.0001, math.Nextafter(900, 999), math.NaN()} {
		rain, err := backyard.LearnWithStormLevel(backyard.Rain, nil, level)
		if rain != nil || err != backyard.ErrBadStormLevel {
			t.Errorf("at a level of %v, got %v and error %v", level, rain, err)
		}
	}

	lows, err := backyard.LearnWithStormLevel(backyard.Temperature, nil, 20)
	if lows != nil || err != backyard.ErrNotRain {
		t.Errorf("for temperatures, got %v and error %v", lows, err)
	}

	_, err = backyard.LearnWithStormLevel(backyard.Temperature, []backyard.Pair{{}}, 0)
	expectValueError(t, err, "date", 0)
}

func TestAMillionDaysWithAStormLevel(t *testing.T) {
	pairs := history(1_000_000, drizzle)
	dates, forecasts := make([]time.Time, len(pairs)), make([]float64, len(pairs))
	for i, pair := range pairs {
		dates[i], forecasts[i] = pair.Date, pair.Forecast
	}
	if err := learnWithStormLevel(t, pairs, 7).Apply(dates, forecasts); err != nil {
		t.Fatal(err)
	}
	for i, pair := range pairs {
		want := pair.Reading
		if pair.Forecast >= 7 {
			want = pair.Forecast
		}
		if forecasts[i] != want {
			t.Fatalf("%v became %v", pair, forecasts[i])
		}
	}
}
