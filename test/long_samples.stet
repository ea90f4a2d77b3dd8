// Checks that no seed chooses a small budget, when a few long samples hold most of the bytes.

import smalldict { Options, train, train_compact }
import /tests/samples { few_long_samples, views }

fn main() {
  owned = few_long_samples()
  samples = views(owned)
  for seed in 0..100 {
    (ordinary, choosing) = (Options { seed }, Options { seed, choose_budget: true })
    (plain, compact) = (train(samples, 65_536, choosing), train_compact(samples, 65_536, choosing))
    if plain.budget != 32_768 or compact.budget != 32_768 {
      panic("seed {seed} chose {plain.budget} and {compact.budget}")
    }

    if plain.dictionary.bytes != train(samples, 32_768, ordinary).dictionary.bytes
        or compact.dictionary.bytes != train_compact(samples, 32_768, ordinary).dictionary.bytes {
      panic("ordinary training with the chosen budget gave other bytes")
    }
  }
}
