// Checks that choosing a budget gives the same result on any number of cores, and isn't too slow.

import smalldict { Options }
import /demo/events { events }

const budgets: List<Size> = [
  64, 128, 256, 512, 1024, 2048, 4096, 8192, 16_384, 32_768, 65_536, 100_000,
]

fn main() {
  texts = events(20_000, 1)
  samples = texts.map(text => text.bytes)

  // The other tests run parallel loops in order. These numbers came from a run on one core.
  check((32_768, 61_572), (budget, options) => {
    trained = smalldict.train(samples, budget, options)
    (trained.budget, trained.savings.encoded_bytes)
  })

  check((1024, 41_335), (budget, options) => {
    trained = smalldict.train_compact(samples, budget, options)
    (trained.budget, trained.savings.encoded_bytes)
  })
}

// `train` returns the budget that it used, and the encoded size of the held-out samples.
fn check<E>(expected: (Size, Size), train: fn(Size, Options) -> (Size, Size) fails E) fails E {
  // Other work on the machine can slow either side, so it gets several tries.
  for _ in 0..5 {
    start = Clock.monotonic()
    for budget in budgets { _ = train(budget, Options {}) }
    middle = Clock.monotonic()
    found = train(budgets[budgets.size - 1], Options { choose_budget: true })
    (by_hand, taken) = (middle - start, Clock.monotonic() - middle)
    if found != expected { panic("the choice has changed") }
    if taken <= by_hand * 2 { return }
    Log.line("choosing took {taken}, and training at each budget {by_hand}")
  }

  panic("choosing a budget was slow")
}
