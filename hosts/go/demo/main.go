// Command demo does what a weather daemon would, with made-up weather in place of its sensors and
// downloads. It learns from three years of history, and corrects the coming week.
// It also shows each night's chance of frost, and its likely range.
package main

import (
	"fmt"
	"io"
	"log"
	"os"
	"slices"
	"time"

	"backyard"
)

func main() {
	if err := run(os.Stdout); err != nil {
		log.Fatal(err)
	}
}

func run(out io.Writer) error {
	today := time.Date(2026, time.April, 6, 0, 0, 0, 0, time.UTC)
	pastLows, pastRain := madeUpHistory(today.AddDate(-3, 0, 0), today)

	lows, err := backyard.Learn(backyard.Temperature, pastLows)
	if err != nil {
		return err
	}
	rain, err := backyard.Learn(backyard.Rain, pastRain)
	if err != nil {
		return err
	}

	if err := printReports(out, "Overnight lows, °C", lows); err != nil {
		return err
	}
	if err := printReports(out, "Rain, mm", rain); err != nil {
		return err
	}
	return printWeek(out, today, lows, rain)
}

func printReports(out io.Writer, title string, correction *backyard.Correction) error {
	reports, err := correction.Reports()
	if err != nil {
		return err
	}

	fmt.Fprintln(out, title)
	for _, report := range reports {
		fmt.Fprintf(out, "  %v  %v", report.Season, report.Verdict)
		if report.Verdict != backyard.TooLittleHistory {
			fmt.Fprintf(out, ": error %.2f -> %.2f on %d withheld days",
				report.RawError, report.CorrectedError, report.WithheldDays)
		}
		if report.DryThreshold > 0 {
			fmt.Fprintf(out, ", dry up to %.1f", report.DryThreshold)
		}
		if report.ThresholdOnly {
			fmt.Fprint(out, " (threshold only)")
		}
		fmt.Fprintln(out)
	}
	fmt.Fprintln(out)
	return nil
}

func printWeek(out io.Writer, today time.Time, lows, rain *backyard.Correction) error {
	regionalLows := []float64{8.4, 6.1, 2.9, 1.8, 4.6, 7.7, 11.2}
	regionalRain := []float64{6.5, 0.4, 0, 0.2, 0.7, 3.1, 14}
	var dates []time.Time
	for day := range regionalLows {
		dates = append(dates, today.AddDate(0, 0, day))
	}

	// Both questions are about raw forecasts.
	chances, err := lows.Chances(dates, regionalLows, 0)
	if err != nil {
		return err
	}
	ranges, err := lows.Ranges(dates, regionalLows, 10)
	if err != nil {
		return err
	}

	// Apply overwrites its input, and the next Learn will need the raw forecasts, so keep those.
	yardLows, yardRain := slices.Clone(regionalLows), slices.Clone(regionalRain)
	if err := lows.Apply(dates, yardLows); err != nil {
		return err
	}
	if err := rain.Apply(dates, yardRain); err != nil {
		return err
	}

	fmt.Fprintln(out, "The week ahead       low, °C       rain, mm    chance of frost    likely range")
	for day, date := range dates {
		fmt.Fprintf(out, "  %s    %5.1f -> %4.1f   %4.1f -> %4.1f", date.Format("Mon Jan 02"),
			regionalLows[day], yardLows[day], regionalRain[day], yardRain[day])
		fmt.Fprintf(out, "   %15s    %12s", formatChance(chances[day]), formatRange(ranges[day]))
		if yardLows[day] <= 0 {
			fmt.Fprint(out, "   frost")
		}
		fmt.Fprintln(out)
	}
	return nil
}

func formatChance(chance backyard.Chance) string {
	if !chance.Known {
		return "unknown"
	}
	return fmt.Sprintf("%.0f%%", 100*chance.Value)
}

func formatRange(ends backyard.Range) string {
	if !ends.Known {
		return "unknown"
	}
	return fmt.Sprintf("%4.1f to %4.1f", ends.Low, ends.High)
}
