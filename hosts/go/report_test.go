package backyard_test

import (
	"reflect"
	"testing"
	"time"

	"backyard"
)

func TestEachSeasonIsReported(t *testing.T) {
	// This runs from January to August. Only the spring has drizzle, and its April is 0.5 wetter.
	pairs := history(243, func(day time.Time, forecast float64) float64 {
		switch day.Month() {
		case time.March, time.May:
			return drizzle(day, forecast)
		case time.April:
			return drizzle(day, forecast) + 0.5
		}
		return forecast
	})
	want := []backyard.Report{
		{
			Season: backyard.DecToFeb, Verdict: backyard.NoBetter,
			LearningDays: 31, WithheldDays: 28,
			WithheldMonths: []backyard.Month{{Year: 2022, Month: time.February}},
		},
		{
			Season: backyard.MarToMay, Verdict: backyard.Applied,
			LearningDays: 62, WithheldDays: 30,
			WithheldMonths: []backyard.Month{{Year: 2022, Month: time.April}},
			RawError:       1.3, CorrectedError: 0.5, DryThreshold: 2,
		},
		{
			Season: backyard.JunToAug, Verdict: backyard.NoBetter,
			LearningDays: 61, WithheldDays: 31,
			WithheldMonths: []backyard.Month{{Year: 2022, Month: time.July}},
		},
		{Season: backyard.SepToNov, Verdict: backyard.TooLittleHistory},
	}

	got, err := learn(t, backyard.Rain, pairs).Reports()
	if err != nil || !reflect.DeepEqual(got, want) {
		t.Errorf("got %+v and error %v, want %+v", got, err, want)
	}
}

func TestTheThresholdAloneIsReported(t *testing.T) {
	// January and February have no rain at all, and one storm that missed.
	pairs := history(59, func(time.Time, float64) float64 { return 0 })
	for i := range pairs {
		pairs[i].Forecast = 0.2
	}
	pairs[10].Forecast = 25
	rain := learn(t, backyard.Rain, pairs)
	want := backyard.Report{
		Season: backyard.DecToFeb, Verdict: backyard.Applied,
		LearningDays: 31, WithheldDays: 28,
		WithheldMonths: []backyard.Month{{Year: 2022, Month: time.February}},
		RawError:       0.2, DryThreshold: 0.2, ThresholdOnly: true,
	}

	got, err := rain.Reports()
	if err != nil || !reflect.DeepEqual(got[0], want) {
		t.Errorf("got %+v and error %v, want %+v first", got, err, want)
	}
	day := date(2027, 1, 1)
	expectApplied(t, rain, []time.Time{day, day}, []float64{0.2, 20}, []float64{0, 20})
}

func TestThereAreNoReportsWithoutLearning(t *testing.T) {
	if _, err := new(backyard.Correction).Reports(); err != backyard.ErrNotLearned {
		t.Errorf("got error %v", err)
	}
}
