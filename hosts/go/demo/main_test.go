package main

import (
	"strings"
	"testing"

	"backyard"
)

func TestTheDemoFindsTheFrostAndDropsTheDrizzle(t *testing.T) {
	var out strings.Builder
	if err := run(&out); err != nil {
		t.Fatal(err)
	}

	for text, want := range map[string]int{
		"applied":   8, // Every season, for both quantities.
		"dry up to": 4,
		"frost\n":   2, // The regional forecast has none.
		"->  0.0":   4, // One day that was already dry, and three of drizzle.
	} {
		if got := strings.Count(out.String(), text); got != want {
			t.Errorf("%q appears %d times, want %d, in:\n%s", text, got, want, out.String())
		}
	}
}

func TestTheDemoShowsEachNightsChanceAndRange(t *testing.T) {
	var out strings.Builder
	if err := run(&out); err != nil {
		t.Fatal(err)
	}

	// Friday's corrected low is above zero, and it may still freeze.
	friday := "Fri Apr 10      4.6 ->  1.5    0.7 ->  0.0                7%     0.3 to  2.9\n"
	if !strings.Contains(out.String(), friday) || strings.Count(out.String(), "%") != 7 {
		t.Errorf("want seven chances and %q in:\n%s", friday, out.String())
	}
}

func TestAnUnknownAnswerIsNotShownAsZero(t *testing.T) {
	chance, ends := formatChance(backyard.Chance{}), formatRange(backyard.Range{})
	if chance != "unknown" || ends != "unknown" {
		t.Errorf("got %q and %q", chance, ends)
	}
}
