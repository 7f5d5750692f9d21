package main

import (
	"math"
	"math/rand"
	"time"

	"backyard"
)

// madeUpHistory returns the same weather on every run. The garden is in a hollow that's coldest on
// cold nights, and the forecast often has drizzle on days that stay dry.
func madeUpHistory(first, end time.Time) (lows, rain []backyard.Pair) {
	random := rand.New(rand.NewSource(1))
	for day := first; day.Before(end); day = day.AddDate(0, 0, 1) {
		usual := 8 - 7*math.Cos(2*math.Pi*float64(day.YearDay()-15)/365)
		forecast := usual + 3.5*random.NormFloat64()
		reading := forecast - 1.5 - 0.3*max(10-forecast, 0) + random.NormFloat64()
		lows = append(lows, inTenths(day, forecast, reading))

		forecast, reading = max(0.4+0.4*random.NormFloat64(), 0), 0
		if random.Float64() < 0.3 {
			reading = 5 * random.ExpFloat64()
			forecast += reading * math.Exp(0.2+0.3*random.NormFloat64())
		}
		rain = append(rain, inTenths(day, forecast, reading))
	}
	return lows, rain
}

func inTenths(day time.Time, forecast, reading float64) backyard.Pair {
	return backyard.Pair{
		Date:     day,
		Forecast: math.Round(forecast*10) / 10,
		Reading:  math.Round(reading*10) / 10,
	}
}
