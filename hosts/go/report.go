package backyard

// #include "lib/backyard.h"
import "C"

import (
	"fmt"
	"runtime"
	"time"
	"unsafe"
)

// Season is three calendar months, which share one correction.
type Season uint8

const (
	DecToFeb Season = C.backyard_Season_dec_to_feb
	MarToMay Season = C.backyard_Season_mar_to_may
	JunToAug Season = C.backyard_Season_jun_to_aug
	SepToNov Season = C.backyard_Season_sep_to_nov
)

func (s Season) String() string {
	switch s {
	case DecToFeb:
		return "Dec-Feb"
	case MarToMay:
		return "Mar-May"
	case JunToAug:
		return "Jun-Aug"
	case SepToNov:
		return "Sep-Nov"
	}
	return fmt.Sprintf("Season(%d)", uint8(s))
}

// Verdict says whether a season's forecasts are corrected, or why not.
type Verdict uint8

const (
	TooLittleHistory Verdict = C.backyard_Verdict_too_little_history
	NoBetter         Verdict = C.backyard_Verdict_no_better
	Applied          Verdict = C.backyard_Verdict_applied
)

func (v Verdict) String() string {
	switch v {
	case TooLittleHistory:
		return "too little history"
	case NoBetter:
		return "no better"
	case Applied:
		return "applied"
	}
	return fmt.Sprintf("Verdict(%d)", uint8(v))
}

// Month is one month of one year.
type Month struct {
	Year  int
	Month time.Month
}

// Report says how one season's correction and its ranges did in their tests.
type Report struct {
	Season         Season
	Verdict        Verdict
	LearningDays   int // In both counts, a date is one day however many pairs it has.
	WithheldDays   int
	WithheldMonths []Month // Oldest first.

	// The mean absolute errors of the withheld pairs. With TooLittleHistory, both are left at 0.
	// CorrectedError is that of the correction that's applied. With NoBetter, it's that of the
	// curve for a temperature, and of the threshold alone for rain.
	RawError, CorrectedError float64

	// A rain forecast at or below this becomes exactly zero. It's 0 unless the verdict is Applied,
	// and means nothing for a temperature. It's always below any storm level.
	DryThreshold float64

	// Only the dry threshold is applied, so a higher forecast keeps its amount, to the nearest
	// thousandth. It's false for a temperature, and unless the verdict is Applied.
	ThresholdOnly bool

	// The season gives chances and ranges only if it passed, which takes 60% of its withheld pairs
	// within their range at a risk of 10. For rain, or with TooLittleHistory, no pair is tested.
	RangesPassed             bool
	RangesTested, RangesHeld int
}

// Reports returns a report for each season, in the order of their constants.
func (c *Correction) Reports() ([]Report, error) {
	if !c.isLearned() {
		return nil, ErrNotLearned
	}
	defer runtime.KeepAlive(c.handle)

	var reports []Report
	for season := DecToFeb; season <= SepToNov; season++ {
		var result C.backyard_Report
		err := call(func() outcome {
			status := C.backyard_try_Correction_report(nil, c.handle, C.backyard_Season(season), &result)
			return outcome{status: status}
		})
		if err != nil {
			return nil, err
		}
		reports = append(reports, toReport(season, &result))
		C.backyard_drop_Report(&result)
	}
	return reports, nil
}

func toReport(season Season, from *C.backyard_Report) Report {
	var months []Month
	for _, month := range unsafe.Slice(from.withheld_months.data, from.withheld_months.size) {
		months = append(months, Month{Year: int(month.year), Month: time.Month(month.month)})
	}
	return Report{
		Season:         season,
		Verdict:        Verdict(from.verdict),
		LearningDays:   int(from.learning_days),
		WithheldDays:   int(from.withheld_days),
		WithheldMonths: months,
		RawError:       valueOrZero(from.raw_error),
		CorrectedError: valueOrZero(from.corrected_error),
		DryThreshold:   valueOrZero(from.dry_threshold),
		ThresholdOnly:  bool(from.is_threshold_only),
		RangesPassed:   bool(from.ranges_passed),
		RangesTested:   int(from.ranges_tested),
		RangesHeld:     int(from.ranges_held),
	}
}
