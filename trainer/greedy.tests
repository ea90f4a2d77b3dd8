import random

fn gathered_text(samples: [[u8]], budget: Size, stretch_size: Size = 16) -> Text {
  gather(samples, budget, stretch_size, 4).utf8_lossy()
}

test "the stretch that more samples share comes first" {
  samples: [[u8]] = ["1north2", "3south4", "5north6", "7south8", "9south0"]
  expect gathered_text(samples, 100) == "southnorth"
  expect gathered_text(samples, 9) == "southnort"
  expect gathered_text(samples, 8) == "south"
  expect gathered_text(samples, 3) == ""
}

test "what's covered earns nothing, however many samples have it" {
  samples = List.filled(50, "popular".bytes) + List.filled(2, "rare".bytes)
  expect gathered_text(samples, 100) == "popularrare"
}

test "a substring that's formed where two stretches join is covered too" {
  samples: [[u8]] = ["abcd", "abcd", "abcd", "efgh", "efgh", "efgh", "cdef", "cdef"]
  expect gathered_text(samples, 100) == "abcdefgh"
}

test "an end that only repeats the rest of its stretch is trimmed" {
  expect gathered_text(["-------title=======", "-------title======="], 100, 32) == "----title===="
}

test "nothing is gathered from samples that share nothing" {
  expect gathered_text([], 100) == ""
  expect gathered_text(["", "abc", "abc"], 100) == ""
  expect gathered_text(["again again again", "other"], 100) == ""
}

// The plain version scores every stretch afresh in each round, by searching the bytes themselves.
fn plain_gather(samples: [[u8]], budget: Int, stretch_size: Int, size: Int) -> List<u8> {
  var dictionary = List<u8>()
  loop {
    var best = List<u8>(), best_score = 0
    for sample in samples {
      for start in 0..sample.size {
        stretch = sample[start..].first_items(min(stretch_size, budget - dictionary.size))
        score = plain_score(stretch, samples, dictionary, size)
        if score > best_score { (best, best_score) = (copy stretch, score) }
      }
    }

    if best_score == 0 { return dictionary }
    while plain_score(best[..best.size - 1], samples, dictionary, size) == best_score { best.pop() }
    while plain_score(best[1..], samples, dictionary, size) == best_score { best.remove(0) }
    dictionary.extend(best)
  }
}

fn plain_score(stretch: [u8], samples: [[u8]], dictionary: [u8], size: Int) -> Int {
  var score = 0
  for at in 0..=stretch.size - size {
    substring = stretch[at..at + size]
    if stretch.find_bytes(substring) != at or dictionary.contains(substring) { continue }
    sharers = samples.count(sample => sample.contains(substring))
    if sharers > 1 { score += sharers }
  }

  score
}

// Few letters give many shared substrings, repeats and ties.
fn random_samples(edit rng: random.Rng, count: Size, longest: Size) -> List<List<u8>> {
  letters = rng.between(2, 4)
  List.filled_by(count, _ => List.filled_by(rng.below(longest + 1), _ => u8(rng.below(letters))))
}

test "it gathers what the plain version does" (seed: u32, size: SubstringSize) {
  var rng = random.new(seed)
  owned = random_samples(edit rng, rng.below(9), 40)
  samples = owned.map(sample => sample[..])
  (budget, stretch_size) = (rng.below(120), size + rng.below(24))
  expect gather(samples, budget, stretch_size, size)
    == plain_gather(samples, budget, stretch_size, size)
}

test "and does so on samples of several blocks" {
  var rng = random.new(each(0..3))
  (budget, stretch_size) = each((90, 12), (310, 300))
  owned = random_samples(edit rng, 3, 900)
  samples = owned.map(sample => sample[..])
  expect gather(samples, budget, stretch_size, 6) == plain_gather(samples, budget, stretch_size, 6)
}

test "with room to spare, every shared substring is gathered" (seed: u32) {
  var rng = random.new(seed)
  owned = random_samples(edit rng, 2, 600)
  dictionary = gather(owned.map(sample => sample[..]), 1 << 40, 32, 6)
  for at in 0..=owned[0].size - 6 {
    substring = owned[0][at..at + 6]
    expect dictionary.contains(substring) or not owned[1].contains(substring)
  }
}
