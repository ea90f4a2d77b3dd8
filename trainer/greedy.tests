import random
import /demo/traffic { Traffic }
import /tests/samples { views }

fn gathered_text(samples: [[u8]], budget: Size, stretch_size: Size = 16) -> Text {
  gather(samples, budget, stretch_size, 4).utf8_lossy()
}

test "the stretch that more samples share comes first" {
  samples: [[u8]] = ["1north2", "3south4", "5north6", "7south8", "9south0"]
  expect gathered_text(samples, 100) == "southnorth"
  expect gathered_text(samples, 9) == "southnort"
  expect gathered_text(samples, 8) == "south"
  expect gathered_text(samples, 3) == ""
}

test "what's covered earns nothing, however many samples have it" {
  samples = List.filled(50, "popular".bytes) + List.filled(2, "rare".bytes)
  expect gathered_text(samples, 100) == "popularrare"
}

test "a substring that's formed where two stretches join is covered too" {
  samples: [[u8]] = ["abcd", "abcd", "abcd", "efgh", "efgh", "efgh", "cdef", "cdef"]
  expect gathered_text(samples, 100) == "abcdefgh"
}

test "an end that only repeats the rest of its stretch is trimmed" {
  expect gathered_text(["-------title=======", "-------title======="], 100, 32) == "----title===="
}

test "nothing is gathered from samples that share nothing" {
  expect gathered_text([], 100) == ""
  expect gathered_text(["", "abc", "abc"], 100) == ""
  expect gathered_text(["again again again", "other"], 100) == ""
}

// This slow model scores every stretch afresh in each round, by searching the bytes themselves.
fn model_gather(samples: [[u8]], budget: Int, stretch_size: Int, size: Int) -> List<u8> {
  var dictionary = List<u8>()
  loop {
    var best = List<u8>(), best_score = 0
    for sample in samples {
      for start in 0..sample.size {
        stretch = sample[start..].first_items(min(stretch_size, budget - dictionary.size))
        score = model_score(stretch, samples, dictionary, size)
        if score > best_score { (best, best_score) = (copy stretch, score) }
      }
    }

    if best_score == 0 { return dictionary }
    while model_score(best[..best.size - 1], samples, dictionary, size) == best_score { best.pop() }
    while model_score(best[1..], samples, dictionary, size) == best_score { best.remove(0) }
    dictionary.extend(best)
  }
}

fn model_score(stretch: [u8], samples: [[u8]], dictionary: [u8], size: Int) -> Int {
  var score = 0
  for at in 0..=stretch.size - size {
    substring = stretch[at..at + size]
    if stretch.find_bytes(substring) != at or dictionary.contains(substring) { continue }
    sharers = samples.count(sample => sample.contains(substring))
    if sharers > 1 { score += sharers }
  }

  score
}

// Few letters give many shared substrings, repeats and ties.
fn random_samples(edit rng: random.Rng, count: Size, longest: Size) -> List<List<u8>> {
  letters = rng.between(2, 4)
  List.filled_by(count, _ => List.filled_by(rng.below(longest + 1), _ => u8(rng.below(letters))))
}

fn any_grain(edit rng: random.Rng) -> Grain {
  Grain {
    section_bytes: 1 << rng.below(12),
    bin_bytes: 1 << rng.below(10),
    block_bytes: 1 << rng.below(9),
  }
}

test "gathering agrees with the model" (seed: u32, size: SubstringSize) {
  var rng = random.new(seed)
  owned = random_samples(edit rng, rng.below(9), 40)
  samples = views(owned)
  (budget, stretch_size) = (rng.below(120), size + rng.below(24))
  expected = model_gather(samples, budget, stretch_size, size)
  expect gather(samples, budget, stretch_size, size) == expected
  expect gather(samples, budget, stretch_size, size, any_grain(edit rng)) == expected
}

test "gathering agrees with the model on samples of several blocks" {
  var rng = random.new(each(0..3))
  (budget, stretch_size) = each((90, 12), (310, 300))
  owned = random_samples(edit rng, 3, 900)
  samples = views(owned)
  expect gather(samples, budget, stretch_size, 6) == model_gather(samples, budget, stretch_size, 6)
}

test "gathering agrees with the model when little room makes it divide the samples again" (
  seed: u32,
) {
  var rng = random.new(seed)
  owned = random_samples(edit rng, 4, 120)
  samples = views(owned)
  budget = rng.between(60, 74)
  grain = Grain { ..any_grain(edit rng), block_bytes: 1 }
  expect gather(samples, budget, 60, 4, grain) == model_gather(samples, budget, 60, 4)
}

test "with room to spare, every shared substring is gathered" (seed: u32) {
  var rng = random.new(seed)
  owned = random_samples(edit rng, 2, 600)
  dictionary = gather(views(owned), 1 << 40, 32, 6)
  for at in 0..=owned[0].size - 6 {
    substring = owned[0][at..at + 6]
    expect dictionary.contains(substring) or not owned[1].contains(substring)
  }
}

// This model is quick enough for real samples. It has one table of worth, and one heap of samples
// under their last scores, and slides along a sample with a count of what the stretch has.
fn lazy_model_gather(samples: [[u8]], budget: Int, stretch_size: Int, size: Int) -> List<u8> {
  var sharers = Map<List<u8>, Int>(), dictionary = List<u8>()
  for sample in samples {
    for substring in Set.of(substrings_of(sample, size)) { sharers.increment(substring) }
  }

  var heap = Heap.of(List.filled_by(samples.size, index => (-Int.max_value(), index)), is_less)
  while heap.pop(is_less) is some((bound, index)) {
    longest = min(stretch_size, budget - dictionary.size)
    (score, start) = best_of(samples[index], longest, size, sharers)
    if score == 0 { continue }
    heap.push((-score, index), is_less)
    if -score > bound { continue }

    var best = copy samples[index][start..].first_items(longest)
    while best_of(best[..best.size - 1], longest, size, sharers).0 == score { best.pop() }
    while best_of(best[1..], longest, size, sharers).0 == score { best.remove(0) }
    dictionary.extend(best)
    for substring in substrings_of(dictionary.last_items(best.size + size), size) {
      sharers[substring] = 0
    }
  }

  dictionary
}

fn is_less(a: (Int, Int), b: (Int, Int)) -> Bool { a < b }

fn substrings_of(bytes: [u8], size: Int) -> List<List<u8>> {
  List.filled_by(max(bytes.size - size + 1, 0), at => copy bytes[at..at + size])
}

// Returns the best score in a sample, and where the first stretch with that score starts.
fn best_of(sample: [u8], longest: Int, size: Int, sharers: Map<List<u8>, Int>) -> (Int, Int) {
  width = longest - size + 1
  if width < 1 { return (0, 0) }
  var inside = Map<List<u8>, Int>(), score = 0, best = (0, 0)
  for at in 0..=sample.size - size {
    if at >= width {
      leaving = sample[at - width..at - width + size]
      inside.get_or_insert(leaving, 0) -= 1
      if inside.get(leaving) == 0 { score -= model_worth(leaving, sharers) }
    }

    entering = sample[at..at + size]
    inside.increment(entering)
    if inside.get(entering) == 1 { score += model_worth(entering, sharers) }
    if score > best.0 { best = (score, max(at - width + 1, 0)) }
  }

  best
}

fn model_worth(substring: [u8], sharers: Map<List<u8>, Int>) -> Int {
  count = sharers.get(substring) else 0
  if count > 1 { count } else { 0 }
}

test "gathering agrees with the lazy model on traffic" {
  set_time_limit(120s)
  var traffic = Traffic.new(1)
  texts = traffic.messages(300)
  samples = texts.map(text => text.bytes)
  (stretch_size, size) = each((128, 6), (40, 4), (300, 8))
  expected = lazy_model_gather(samples, 3000, stretch_size, size)
  expect gather(samples, 3000, stretch_size, size) == expected
  expect gather(samples, 3000, stretch_size, size, Grain { section_bytes: 9000, bin_bytes: 2000 })
    == expected
}

test "gathering agrees with the lazy model on many samples with few letters" (
  seed: u32,
  size: SubstringSize,
) {
  var rng = random.new(seed)
  owned = random_samples(edit rng, rng.below(80), 1 << rng.between(3, 7))
  samples = views(owned)
  (budget, stretch_size) = (rng.below(300), size + rng.below(40))
  expect gather(samples, budget, stretch_size, size, any_grain(edit rng))
    == lazy_model_gather(samples, budget, stretch_size, size)
}
