package backyard_test

import (
	"testing"
	"time"

	"backyard"
)

// run is a number of days that have the same reading.
type run struct {
	days    int
	reading float64
}

var scattered = []run{{3, -3}, {6, 0}, {12, 2}, {6, 3}, {3, 5}}

// spring learns from a scattered March, and withholds this April. Every forecast is 5.
func spring(t *testing.T, april []run) *backyard.Correction {
	t.Helper()
	var pairs []backyard.Pair
	for month, runs := range map[time.Month][]run{time.March: scattered, time.April: april} {
		day := date(2026, month, 1)
		for _, run := range runs {
			for range run.days {
				pairs = append(pairs, backyard.Pair{Date: day, Forecast: 5, Reading: run.reading})
				day = day.AddDate(0, 0, 1)
			}
		}
	}
	return learn(t, backyard.Temperature, pairs)
}

func TestTheRangesTestIsReported(t *testing.T) {
	for held, passed := range map[int]bool{17: false, 18: true} {
		reports, err := spring(t, []run{{held, 2}, {30 - held, -3}}).Reports()
		if err != nil {
			t.Fatal(err)
		}
		got := reports[backyard.MarToMay]
		if got.RangesPassed != passed || got.RangesHeld != held || got.RangesTested != 30 {
			t.Errorf("with %d of 30 in range, got %+v", held, got)
		}
	}
}
