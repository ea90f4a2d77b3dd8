// Checks that a long stretch size doesn't make training much slower than it is by default.

import random
import smalldict { Options }

const sample_size = 1 << 22
const tag_size = 8

fn main() {
  owned = tagged_samples(8192)
  samples = owned.map(sample => sample[..])
  usual = time_to_train(samples, 8191, Options {})
  taken = time_to_train(samples, 8191, Options { stretch_size: 1 << 40 })

  // The margin is for a busy machine.
  if taken > usual * 10 + 1s {
    Log.line("{taken.ms()} ms, and {usual.ms()} ms by default")
    panic("a long stretch size made training slow")
  }
}

// Three samples that share nothing but a short tag in every `spacing` bytes.
fn tagged_samples(spacing: Size) -> List<List<u8>> {
  List.filled_by(3, filler => {
    var rng = random.new(1), sample = List.filled(sample_size, u8(filler))
    for at in 0..=sample_size - tag_size by spacing {
      sample[at..at + tag_size].copy_from(rng.bytes(tag_size))
    }

    sample
  })
}

fn time_to_train(samples: [[u8]], budget: Size, options: Options) -> Duration {
  start = Clock.monotonic()
  _ = smalldict.train(samples, budget, options)
  Clock.monotonic() - start
}
