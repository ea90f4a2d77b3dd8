// Checks that no seed chooses a small budget, when a few long samples hold most of the bytes.

import random
import smalldict { Options, train, train_compact }

fn main() {
  var rng = random.new(1)
  long = List.filled_by(20_000, _ => u8('a' + rng.below(26)))
  samples = List.filled_by(1000, n => if n % 100 == 0 { long[..] } else { "heartbeat ok".bytes })
  for seed in 0..100 {
    (ordinary, choosing) = (Options { seed }, Options { seed, choose_budget: true })
    (plain, compact) = (train(samples, 65_536, choosing), train_compact(samples, 65_536, choosing))
    if plain.budget != 32_768 or compact.budget != 32_768 {
      panic("seed {seed} chose {plain.budget} and {compact.budget}")
    }

    if plain.dictionary.bytes != train(samples, 32_768, ordinary).dictionary.bytes
        or compact.dictionary.bytes != train_compact(samples, 32_768, ordinary).dictionary.bytes {
      panic("ordinary training with the chosen budget gave other bytes")
    }
  }
}
