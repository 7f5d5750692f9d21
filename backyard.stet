// Corrects regional forecasts for one backyard, from the readings of its own weather station.
