// Counts how many samples share each short substring, and keeps what each one is still worth.
//
// A position is an offset into the samples as if they were joined end to end.

// A substring fits in a u64, so that two different ones are never confused. One that's shorter than
// the coder's shortest copy would save nothing.
pub type SubstringSize = Int where 4 <= it <= 8

// The substring that starts at a position. `after_previous` is one past the position where it last
// occurred, or 0. So a stretch that starts there or later doesn't have it earlier.
pub data Occurrence { id: u32, after_previous: u32 }

// This id is for the last few positions of a sample, where no substring fits. It's worth nothing.
const no_substring: u32 = 0

pub type Substrings {
  pub readonly size: SubstringSize,
  pub readonly occurrences: List<Occurrence>,  // By position.
  pub readonly worth: List<u32>,               // By id.
  ids: Map<u64, u32>,
}

data Tally { samples: u32 = 0, after_last: u32 = 0 }

// A substring is worth the number of samples that have it, or nothing if only one does.
pub fn Substrings.count(samples: [[u8]], size: SubstringSize) -> Substrings {
  var ids = Map<u64, u32>(), tallies: List<Tally> = [Tally {}]
  var occurrences = List.filled(samples.sum(sample => sample.size), Occurrence {
    id: no_substring,
    after_previous: 0,
  })

  var base = 0
  for sample in samples {
    for at in 0..=sample.size - size {
      id = copy ids.get_or_insert(key_at(sample, at, size), u32(tallies.size))
      if id == tallies.size { tallies.push(Tally {}) }
      edit tally = tallies[id]
      occurrences[base + at] = Occurrence { id, after_previous: tally.after_last }
      if tally.after_last <= base { tally.samples += 1 }
      tally.after_last = u32(base + at + 1)
    }

    base += sample.size
  }

  worth = tallies.map(tally => if tally.samples > 1 { tally.samples } else { 0 })
  Substrings { size, occurrences, worth, ids }
}

pub fn Substrings.worth_at(self, position: Size) -> u32 { @worth[@occurrences[position].id] }

// Makes every substring of these bytes worth nothing from now on.
pub fn Substrings.cover(edit self, bytes: [u8]) {
  for at in 0..=bytes.size - @size {
    if @ids.get(key_at(bytes, at, @size)) is some(id) { @worth[id] = 0 }
  }
}

inline fn key_at(bytes: [u8], at: Size, size: SubstringSize) -> u64 {
  bytes[at..].load_le64_padded() <<% (64 - 8 * size)
}
