// What a trial's winner can't do to a gardener, however the candidates are chosen and scored.
part of trial

// However few the cold nights are among the rest, three of them are learned from.
pub proof fn the_coldest_nights_are_learned_from(split: Split, storm_level: StormLevel?) {
  spec learning = samples_of(split.learning)

  claim if Trial.run(:temperature, split, storm_level).winner is some(winner) {
    winner.starts_at_third_lowest(learning) and winner.keeps_frosts(learning)
  }
}

pub proof fn rain_is_only_changed_on_enough_evidence(
  split: Split,
  storm_level: StormLevel?,
  winner: Mapping,
  threshold: Amount,
) {
  spec withheld = samples_of(split.withheld)

  require could_be_rain(split.learning)
  require identical(Trial.run(:rain, split, storm_level).winner, some(winner))
  require winner.dry_threshold == threshold

  // Four storms that missed can't raise the threshold to their own height, and if they're all
  // that's above it, they don't change any amount.
  claim days_reaching(split.learning, threshold) >= 5
  claim days_reaching(split.learning, threshold + 1) >= 5 or keeps_amounts_above(winner, threshold)

  // A curve beat the threshold alone too, as each would be applied.
  claim winner.is_threshold_only()
    or beats(winner, Mapping.threshold_only(threshold).with_storm_level(storm_level), withheld)

  // No amount is changed unless that helped a withheld pair that was forecast to be wet.
  claim (any sample in withheld { sample.forecast > threshold and is_improved(winner, sample) })
    or keeps_amounts_above(winner, threshold)

  only_wet_pairs_beat_the_threshold(winner, withheld)
}

// Drizzle never stays where removing it would have beaten the raw forecast.
pub proof fn drizzle_only_stays_if_that_is_no_worse(split: Split, storm_level: StormLevel?) {
  require could_be_rain(split.learning)
  require count_days(split.learning) >= 20 and count_days(split.withheld) >= 20
  require Trial.run(:rain, split, storm_level).winner is none

  claim Mapping.fit_rain(samples_of(split.learning)).dry_threshold is some(learned)
    and not beats_raw(
      Mapping.threshold_only(min(learned, threshold_ceiling(split.learning)))
        .with_storm_level(storm_level),
      samples_of(split.withheld),
    )
}

spec fn keeps_amounts_above(winner: Mapping, threshold: Amount) -> Bool {
  every forecast: Amount { forecast <= threshold or winner.at(forecast) == forecast }
}

spec fn is_improved(winner: Mapping, sample: Sample) -> Bool {
  (winner.at(sample.forecast) - sample.reading).abs() < (sample.forecast - sample.reading).abs()
}
