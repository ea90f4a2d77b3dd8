// Checks that a long stretch size doesn't make training much slower than it is by default.

import random
import smalldict { Options }
import /tests/samples { views }

const sample_size = 1 << 22
const tag_size = 8

fn main() {
  for spacing in [100, 2048, 8192] {
    owned = tagged_samples(spacing)

    // These leave room for just one tag at a time: from the start, after a long stretch, and never.
    for budget in [spacing - 1, sample_size / 2 - 1, 1 << 40] {
      check_stretch_sizes(views(owned), budget)
    }
  }
}

fn check_stretch_sizes(samples: [[u8]], budget: Size) {
  usual = time_to_train(samples, budget, Options {})
  for stretch_size in [1000, 50_000, budget, 1 << 40] {
    taken = time_to_train(samples, budget, Options { stretch_size })

    // The margin is for a busy machine.
    if taken > usual * 10 + 1s {
      Log.line("budget {budget}, stretch size {stretch_size}: {taken}, and {usual} by default")
      panic("a long stretch size made training slow")
    }
  }
}

// Three samples that share nothing but a short tag in every `spacing` bytes.
fn tagged_samples(spacing: Size) -> List<List<u8>> {
  List.filled_by(3, filler => {
    var rng = random.new(1), sample = List.filled(sample_size, u8(filler))
    for at in 0..=sample_size - tag_size by spacing {
      sample[at..at + tag_size].copy_from(rng.bytes(tag_size))
    }

    sample
  })
}

fn time_to_train(samples: [[u8]], budget: Size, options: Options) -> Duration {
  start = Clock.monotonic()
  _ = smalldict.train(samples, budget, options)
  Clock.monotonic() - start
}
