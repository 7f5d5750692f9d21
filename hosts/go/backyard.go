// Package backyard corrects regional forecasts for one backyard, from the readings of its own
// weather station.
//
// It only converts values. Every decision is made by the Stet library, which has to be built into
// lib/ first.
package backyard

// #cgo LDFLAGS: ${SRCDIR}/lib/libbackyard.a -lm
// #include "lib/backyard.h"
import "C"

import (
	"embed"
	"errors"
	"fmt"
	"runtime"
	"time"
	"unsafe"
)

// Go only knows of the files in lib/ if they're embedded. Otherwise its cache would miss a new
// build, and `go mod vendor` would leave them behind. The linker drops the unused copy.
//
//go:embed lib
var _ embed.FS

// Quantity is what a Correction is about.
type Quantity uint8

const (
	Temperature Quantity = C.backyard_Quantity_temperature // In °C or °F.
	Rain        Quantity = C.backyard_Quantity_rain        // A day's total, in mm or inches.
)

// Pair is a past forecast and what the station read on that day, in the same unit.
type Pair struct {
	Date     time.Time // Only its calendar date counts, in its own location.
	Forecast float64
	Reading  float64
}

// ValueError reports a date that's unset or outside the years 0 to 9999, or a value that's NaN or
// outside its quantity's range.
type ValueError struct {
	Field string // "date", "forecast" or "reading"
	Index int
}

func (e *ValueError) Error() string {
	return fmt.Sprintf("backyard: the %s at index %d is missing or out of range", e.Field, e.Index)
}

var (
	ErrSizesDiffer = errors.New("backyard: each forecast needs exactly one date")
	ErrNotLearned  = errors.New("backyard: the Correction didn't come from Learn")

	ErrNotTemperature = errors.New("backyard: a correction of rain gives no chances or ranges")
	ErrBadLevel       = errors.New("backyard: the level has to be from -95 to 200")
	ErrBadRisk        = errors.New("backyard: the risk has to be from 1 to 49")

	ErrNotRain       = errors.New("backyard: only a correction of rain can have a storm level")
	ErrBadStormLevel = errors.New("backyard: the storm level has to be from 0.001 to 900")
)

// Correction is what was learned about one quantity. It never changes, so any number of goroutines
// may use it at once. The garbage collector frees it.
type Correction struct {
	handle *C.backyard_Correction
}

func (c *Correction) isLearned() bool { return c != nil && c.handle != nil }

// Learn learns a correction for each season, and tests it on withheld months. The history may be
// in any order. Leave out the days on which the station wasn't working.
func Learn(quantity Quantity, history []Pair) (*Correction, error) {
	return learn(quantity, history, C.backyard_F64OrNone{})
}

// LearnWithStormLevel is like Learn, but a raw forecast at or above the level keeps its amount, to
// the nearest thousandth, and a lower one is never corrected to more than the level. The quantity
// has to be Rain, and the level from 0.001 to 900, in the same unit as the history.
func LearnWithStormLevel(
	quantity Quantity, history []Pair, stormLevel float64,
) (*Correction, error) {
	return learn(quantity, history, C.backyard_F64OrNone{is_some: true, value: C.double(stormLevel)})
}

func learn(
	quantity Quantity, history []Pair, stormLevel C.backyard_F64OrNone,
) (*Correction, error) {
	pairs := make([]C.backyard_Pair, len(history))
	for i, pair := range history {
		date, ok := toDate(pair.Date)
		if !ok {
			return nil, &ValueError{Field: "date", Index: i}
		}
		pairs[i] = C.backyard_Pair{
			date:     date,
			forecast: C.double(pair.Forecast),
			reading:  C.double(pair.Reading),
		}
	}

	slice := C.backyard_PairSlice{data: unsafe.SliceData(pairs), size: C.size_t(len(pairs))}
	var result C.backyard_CorrectionOrProblem
	err := call(func() outcome {
		status := C.backyard_try_Correction_learn(
			nil, C.backyard_Quantity(quantity), slice, stormLevel, &result)
		return toOutcome(status, result.kind == C.backyard_CorrectionOrProblem_failed, &result.anon0)
	})
	if err != nil {
		return nil, err
	}

	// A handle may be moved, so the cleanup can free it through a copy. The cleanup is tied to the
	// handle and not to the Correction, which a caller could copy.
	handle := *member[C.backyard_Correction](&result.anon0)
	runtime.AddCleanup(&handle, func(last C.backyard_Correction) {
		C.backyard_drop_Correction(&last)
	}, handle)
	return &Correction{handle: &handle}, nil
}

// Apply rewrites each raw forecast in place, for the date at the same index. If it returns an
// error, no forecast has changed.
func (c *Correction) Apply(dates []time.Time, forecasts []float64) error {
	values := C.backyard_MutableF64Slice{
		data: (*C.double)(unsafe.SliceData(forecasts)),
		size: C.size_t(len(forecasts)),
	}
	var result C.backyard_NothingOrProblem
	return c.callWithDates(dates, func(days C.backyard_DateSlice) outcome {
		status := C.backyard_try_Correction_apply(nil, c.handle, days, values, &result)
		return toOutcome(status, result.kind == C.backyard_NothingOrProblem_failed, &result.anon0)
	})
}

// Chance says how likely a reading at or below a level is.
type Chance struct {
	Known bool    // It's false in a season that hasn't passed, and then Value means nothing.
	Value float64 // From 0 to 1. Exactly 0 or 1 only means that no past miss was large enough.
}

// Chances returns each raw forecast's chance of a reading at or below the level, such as 0 for
// frost, for the date at the same index. It changes no forecast. Ask before Apply rewrites them.
func (c *Correction) Chances(
	dates []time.Time, forecasts []float64, level float64,
) ([]Chance, error) {
	var result C.backyard_F64OrNoneListOrProblem
	err := c.callWithDates(dates, func(days C.backyard_DateSlice) outcome {
		status := C.backyard_try_Correction_chances(
			nil, c.handle, days, toValues(forecasts), C.double(level), &result)
		failed := result.kind == C.backyard_F64OrNoneListOrProblem_failed
		return toOutcome(status, failed, &result.anon0)
	})
	if err != nil {
		return nil, err
	}

	list := member[C.backyard_F64OrNoneList](&result.anon0)
	defer C.backyard_drop_F64OrNoneList(list)
	chances := make([]Chance, list.size)
	for i, chance := range unsafe.Slice(list.data, list.size) {
		chances[i] = Chance{Known: bool(chance.is_some), Value: valueOrZero(chance)}
	}
	return chances, nil
}

// Range says how cold and how warm it may well get.
type Range struct {
	Known     bool // It's false in a season that hasn't passed, and then the ends mean nothing.
	Low, High float64
}

// Ranges returns each raw forecast's range, for the date at the same index. The risk is the
// percentage of outcomes to leave out at each end, from 1 to 49. It changes no forecast. Ask before
// Apply rewrites them.
func (c *Correction) Ranges(dates []time.Time, forecasts []float64, risk int) ([]Range, error) {
	var result C.backyard_LikelyRangeOrNoneListOrProblem
	err := c.callWithDates(dates, func(days C.backyard_DateSlice) outcome {
		status := C.backyard_try_Correction_ranges(
			nil, c.handle, days, toValues(forecasts), C.int64_t(risk), &result)
		failed := result.kind == C.backyard_LikelyRangeOrNoneListOrProblem_failed
		return toOutcome(status, failed, &result.anon0)
	})
	if err != nil {
		return nil, err
	}

	list := member[C.backyard_LikelyRangeOrNoneList](&result.anon0)
	defer C.backyard_drop_LikelyRangeOrNoneList(list)
	ranges := make([]Range, list.size)
	for i, ends := range unsafe.Slice(list.data, list.size) {
		if ends.is_some {
			ranges[i] = Range{Known: true, Low: float64(ends.value.low), High: float64(ends.value.high)}
		}
	}
	return ranges, nil
}

// member returns a pointer to the member of a C union that's in use.
//
// A result or a Problem is a struct with a kind and an unnamed union. Go has no unions, so cgo
// turns that into an array of bytes called anon0, which is as large as the largest member. Every
// member starts at its first byte, so the cast is safe once the kind has said which one the library
// wrote. The garbage collector can't see the pointers in those bytes, and needn't, since they all
// lead to the library's own memory.
func member[Member, Union any](union *Union) *Member { return (*Member)(unsafe.Pointer(union)) }

// outcome is how one call of the library ended.
type outcome struct {
	status  C.backyard_TryStatus
	problem *C.backyard_Problem // It's nil unless the library refused the call.
}

// toOutcome is for a call whose result holds either an answer or, if it failed, a Problem.
func toOutcome[Union any](status C.backyard_TryStatus, failed bool, union *Union) outcome {
	if status == C.backyard_RETURNED && failed {
		return outcome{status: status, problem: member[C.backyard_Problem](union)}
	}
	return outcome{status: status}
}

// call runs one call of the library. It returns an error if the library refused it, or stopped it,
// as it does for a Quantity that doesn't exist. Otherwise the call's result holds its answer.
func call(export func() outcome) error {
	// The reason for a stop is kept by the thread.
	runtime.LockOSThread()
	defer runtime.UnlockOSThread()

	ended := export()
	if ended.status != C.backyard_RETURNED {
		return errors.New("backyard: " + C.GoString(C.backyard_stopped()))
	}
	if ended.problem != nil {
		return toError(ended.problem)
	}
	return nil
}

// callWithDates is like call, for a call about new forecasts. It first checks the correction, and
// then the dates.
func (c *Correction) callWithDates(
	dates []time.Time, export func(C.backyard_DateSlice) outcome,
) error {
	if !c.isLearned() {
		return ErrNotLearned
	}
	defer runtime.KeepAlive(c.handle)

	days, err := toDates(dates)
	if err != nil {
		return err
	}
	return call(func() outcome { return export(days) })
}

func toValues(forecasts []float64) C.backyard_F64Slice {
	return C.backyard_F64Slice{
		data: (*C.double)(unsafe.SliceData(forecasts)),
		size: C.size_t(len(forecasts)),
	}
}

func toDates(dates []time.Time) (C.backyard_DateSlice, error) {
	days := make([]C.backyard_Date, len(dates))
	for i, date := range dates {
		var ok bool
		if days[i], ok = toDate(date); !ok {
			return C.backyard_DateSlice{}, &ValueError{Field: "date", Index: i}
		}
	}
	return C.backyard_DateSlice{data: unsafe.SliceData(days), size: C.size_t(len(days))}, nil
}

func toDate(t time.Time) (date C.backyard_Date, ok bool) {
	year, month, day := t.Date()
	date = C.backyard_Date{year: C.int64_t(year), month: C.int64_t(month), day: C.int64_t(day)}

	// An unset time would otherwise pass for a day in January.
	return date, !t.IsZero() && 0 <= year && year <= 9999
}

func toError(problem *C.backyard_Problem) error {
	switch problem.kind {
	case C.backyard_Problem_bad_forecast:
		return &ValueError{Field: "forecast", Index: int(*member[C.int64_t](&problem.anon0))}
	case C.backyard_Problem_bad_reading:
		return &ValueError{Field: "reading", Index: int(*member[C.int64_t](&problem.anon0))}
	case C.backyard_Problem_sizes_differ:
		return ErrSizesDiffer
	case C.backyard_Problem_not_temperature:
		return ErrNotTemperature
	case C.backyard_Problem_bad_level:
		return ErrBadLevel
	case C.backyard_Problem_bad_risk:
		return ErrBadRisk
	case C.backyard_Problem_not_rain:
		return ErrNotRain
	case C.backyard_Problem_bad_storm_level:
		return ErrBadStormLevel
	}
	panic("backyard: the library has a Problem that this package doesn't know")
}

func valueOrZero(optional C.backyard_F64OrNone) float64 {
	if !optional.is_some {
		return 0
	}
	return float64(optional.value)
}
