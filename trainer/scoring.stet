// What a stretch scores, said plainly. The trainer is proved to follow this. It's never compiled,
// and shares no helper with the trainer.

part proofs/scoring

import ./keys { Keys }

// The substrings of each sample, and those that the dictionary already has, all as keys.
pub spec data Scoring { samples: List<List<u64>>, covered: List<u64> }

pub spec fn scoring_of(keys: Keys, samples: [[u8]], dictionary: [u8]) -> Scoring {
  Scoring { samples: samples.map(sample => keys.all_in(sample)), covered: keys.all_in(dictionary) }
}

pub spec fn Scoring.sharers(self, key: u64) -> Int { @samples.count(sample => sample.has(key)) }

// A substring earns nothing if it's covered, or if only one sample has it.
pub spec fn Scoring.worth(self, key: u64) -> Int {
  claim result >= 0

  if @covered.has(key) or @sharers(key) < 2 { 0 } else { @sharers(key) }
}

// The total worth of a stretch's distinct substrings.
pub spec fn Scoring.score(self, stretch: [u64]) -> Int {
  claim result >= 0

  last = stretch.last() else return 0
  before = stretch[..stretch.size - 1]
  @score(before) + if before.has(last) { 0 } else { @worth(last) }
}
