import random
import /tests/samples { views }

// Returns the worth of each substring of each sample, in order.
fn Substrings.worth_in(self, samples: [[u8]], edit sections: [Section]) -> List<u32> {
  var all = List<u32>(), done = 0
  for edit section in sections {
    var base: u32 = 0
    for sample in samples[done..done + section.sample_count] {
      size = @keys.count_in(sample)
      var worth = List.filled(size.round_up(row_size), u32(0))
      @look_up(edit section, section.place(base), sample, size, edit worth)
      all.extend(worth[..size])
      base += u32(sample.size)
    }

    done += section.sample_count
  }

  all
}

fn worth_in(
  samples: [[u8]],
  size: SubstringSize,
  covered: [u8] = [],
  grain: Grain = Grain {},
) -> List<u32> {
  var (counted, sections) = count(samples, size, 100, grain)
  counted.cover(covered)
  counted.worth_in(samples, edit sections)
}

test "a substring is worth the number of samples that share it" {
  expect worth_in(["abcde", "abcdx", "", "abc", "abcde"], 4) == [3, 2, 3, 0, 3, 2]
}

test "repeats inside one sample count once" {
  expect worth_in(["aaaaaa"], 4) == [0, 0, 0]
  expect worth_in(["aaaaa", "aaaa"], 4) == [2, 2, 2]
}

test "zero bytes are like any others" {
  size = each(4..=8)
  zeros = List.filled(size, u8(0))
  expect worth_in([zeros, zeros[1..], zeros], size) == [2, 2]
}

test "a covered substring is worth nothing, and the others keep their worth" {
  expect worth_in(["abcdef", "abcdef"], 4, "xbcdex") == [2, 0, 2, 2, 0, 2]
}

test "however the work is divided, a simple search gives the same worth" (
  seed: u32,
  size: SubstringSize,
) {
  var rng = random.new(seed), expected = List<u32>()
  letters = rng.between(2, 4)
  owned = List.filled_by(
    rng.between(1, 12),
    _ => List.filled_by(rng.below(150), _ => u8(rng.below(letters))),
  )
  (samples, covered) = (views(owned), owned[0].first_items(20))
  for sample in samples {
    for at in 0..=sample.size - size {
      substring = sample[at..at + size]
      sharers = samples.count(other => other.contains(substring))
      expected.push(if sharers == 1 or covered.contains(substring) { 0 } else { u32(sharers) })
    }
  }

  grain = Grain { section_bytes: rng.between(1, 400), bin_bytes: rng.between(1, 100) }
  expect worth_in(samples, size, covered, grain) == expected
}
