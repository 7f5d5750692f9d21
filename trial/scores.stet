// How the candidates are scored on the withheld months, and which of them wins.
part of trial

// The sums of the absolute errors of the withheld samples, in thousandths, and how many there were.
pub data Errors { raw: i128, corrected: i128, samples: Size }

// Returns the first mapping that beats both the raw forecast and those after it, with its errors.
// If none does, the errors are the last one's.
//
// Beating the raw forecast isn't enough, since a curve of rain could do that by its threshold.
fn pick_winner(mappings: [Mapping], samples: [Sample]) -> (Mapping?, Errors) {
  proved require mappings.size > 0

  claim is_outcome(result.0, result.1, mappings, samples)

  scores = mappings.map(candidate => measure(candidate, samples))
  for at, errors in scores {
    invariant every earlier in 0..at { not passes(mappings, earlier, samples) }

    beats_the_rest = scores[at + 1..].all(later => errors.corrected < later.corrected)
    prove passes(mappings, at, samples) == (errors.corrected < errors.raw and beats_the_rest)
    if errors.corrected < errors.raw and beats_the_rest { return (mappings[at], errors) }
  }

  (none, scores[scores.size - 1])
}

// Says that the winner is the first mapping to pass its test, and that the errors are its own, or
// the last mapping's if none did.
spec fn is_outcome(
  winner: Mapping?,
  errors: Errors,
  mappings: [Mapping],
  samples: [Sample],
) -> Bool {
  first = range_list(0, mappings.size).find_where(at => passes(mappings, at, samples))
  reported = mappings.get(first else mappings.size - 1) else return false
  identical(winner, if first is none { none } else { some(reported) })
    and errors.corrected == corrected_error(reported, samples)
    and errors.raw == raw_error(samples)
    and errors.samples == samples.size
}

spec fn passes(mappings: [Mapping], at: Int, samples: [Sample]) -> Bool {
  mappings.get(at) is some(candidate)
    and beats_raw(candidate, samples)
    and every later in at + 1..mappings.size { beats(candidate, mappings[later], samples) }
}

fn measure(candidate: Mapping, samples: [Sample]) -> Errors {
  claim result.raw == raw_error(samples) and result.samples == samples.size
  claim result.corrected == corrected_error(candidate, samples)

  var raw: i128 = 0, corrected: i128 = 0
  for sample in samples {
    raw += (sample.forecast - sample.reading).abs()
    corrected += (candidate.at(sample.forecast) - sample.reading).abs()
  }

  Errors { raw, corrected, samples: samples.size }
}

spec fn beats_raw(candidate: Mapping, samples: [Sample]) -> Bool {
  corrected_error(candidate, samples) < raw_error(samples)
}

spec fn beats(candidate: Mapping, rival: Mapping, samples: [Sample]) -> Bool {
  corrected_error(candidate, samples) < corrected_error(rival, samples)
}

spec fn raw_error(samples: [Sample]) -> Int {
  samples.sum(sample => (sample.forecast - sample.reading).abs())
}

spec fn corrected_error(candidate: Mapping, samples: [Sample]) -> Int {
  samples.sum(sample => (candidate.at(sample.forecast) - sample.reading).abs())
}
