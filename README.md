# Forecasts for One Backyard
A library for Go programs that corrects regional forecasts from a home station's readings.
