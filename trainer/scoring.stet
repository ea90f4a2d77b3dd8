// What a stretch scores, said simply. The trainer is proved to follow this. It's never compiled,
// and shares no helper with the trainer.

part proofs/scoring

import ./keys { Keys }

// The substrings of each sample, and those that the dictionary already has, all as keys.
pub spec data Scoring { samples: List<List<u64>>, covered: List<u64> }

pub spec fn scoring_of(keys: Keys, samples: [[u8]], dictionary: [u8]) -> Scoring {
  Scoring { samples: samples.map(sample => keys.all_in(sample)), covered: keys.all_in(dictionary) }
}

pub spec fn Scoring.sharers(self, key: u64) -> Int { @samples.count(sample => sample.has(key)) }

// A substring earns nothing if it's covered, or if only one sample has it.
pub spec fn Scoring.worth(self, key: u64) -> Int {
  claim result >= 0

  if @covered.has(key) or @sharers(key) < 2 { 0 } else { @sharers(key) }
}

// The total worth of a stretch's distinct substrings.
pub spec fn Scoring.score(self, stretch: [u64]) -> Int {
  claim result >= 0

  last = stretch.last() else return 0
  before = stretch[..stretch.size - 1]
  @score(before) + if before.has(last) { 0 } else { @worth(last) }
}

// What the trainer is asked to do.
pub spec data Task { keys: Keys, samples: List<List<u8>>, budget: Int, stretch_size: Int }

pub spec fn Task.score(self, dictionary: [u8], stretch: [u8]) -> Int {
  scoring_of(@keys, @samples, dictionary).score(@keys.all_in(stretch))
}

// The longest stretch that may be added to this dictionary.
pub spec fn Task.room(self, dictionary: [u8]) -> Int {
  min(@stretch_size, @budget - dictionary.size)
}

// Whether no stretch of any sample, that there's room for, would score more than this.
pub spec fn Task.nothing_beats(self, dictionary: [u8], score: Int) -> Bool {
  opaque
  every sample in @samples {
    every from in 0..sample.size {
      every to in from..min(from + @room(dictionary), sample.size) + 1 {
        @score(dictionary, sample[from..to]) <= score
      }
    }
  }
}

pub spec fn Task.is_best_next(self, dictionary: [u8], stretch: [u8]) -> Bool {
  stretch.size <= @room(dictionary)
    and (any sample in @samples {
      any at in 0..sample.size { appears_at(sample, stretch, at) }
    })
    and @score(dictionary, stretch) > 0
    and @nothing_beats(dictionary, @score(dictionary, stretch))
}

// Whether a dictionary is a series of stretches, each of which was a best one when it was added.
pub spec fn Task.is_greedy(self, dictionary: [u8]) -> Bool {
  opaque

  decreases dictionary.size

  dictionary.size == 0 or any last in 0..dictionary.size {
    @is_greedy(dictionary[..last]) and @is_best_next(dictionary[..last], dictionary[last..])
  }
}

// Whether it's such a series, and only stops when nothing that fits would earn anything.
pub spec fn Task.is_done_by(self, dictionary: [u8]) -> Bool {
  @is_greedy(dictionary) and @nothing_beats(dictionary, 0)
}
