package main

import (
	"strings"
	"testing"
)

func TestTheDemoFindsTheFrostAndDropsTheDrizzle(t *testing.T) {
	var out strings.Builder
	if err := run(&out); err != nil {
		t.Fatal(err)
	}

	for text, want := range map[string]int{
		"applied":   8, // Every season, for both quantities.
		"dry up to": 4,
		"frost":     2, // The regional forecast has none.
		"->  0.0":   4, // One day that was already dry, and three of drizzle.
	} {
		if got := strings.Count(out.String(), text); got != want {
			t.Errorf("%q appears %d times, want %d, in:\n%s", text, got, want, out.String())
		}
	}
}
