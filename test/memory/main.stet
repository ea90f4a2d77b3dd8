// Trains once, and fails if that takes too much memory. A peak never falls, so each case needs a
// process of its own.

import cli
import random
import smalldict
import unix { Process }
import /demo/hashing { hash_of }
import /tests/samples { views }

type Kind = plain | compact
type Shape = padded | padded_twice | rare_cycles

// Checks the peak memory of training, less that of the samples alone.
data Case {
  kind: Kind,
  shape: Shape,
  count: Size,  // how many samples to make
  limit: Size,  // the most bytes of memory for each byte of them
}

Case is cli.Cli { kind as "--kind", shape as "--shape" }

fn main() -> u8 {
  case = cli.read<Case>("memory") catch e { return cli.report(e) }
  owned = List.filled_by(case.count, n => sample(case.shape, n))
  samples = views(owned)
  before = peak_memory()
  saved = match case.kind {
    :plain => smalldict.train(samples, 65_536).dictionary.bytes
    :compact => smalldict.train_compact(samples, 65_536).dictionary.bytes
  }

  per_byte = F64(peak_memory() - before) / F64(samples.sum(one => one.size))
  Log.line("{case}: {per_byte.to_fixed(1)} bytes for each byte")
  Console.print(hash_of(saved).hex(16))
  u8(per_byte > F64(case.limit))
}

fn sample(shape: Shape, n: Int) -> List<u8> {
  match shape {
    :padded => concat(["customer {n}".pad_end(256), (n % 10_000).zero_pad(4)])
    :padded_twice => concat(["customer {n}".pad_end(256), n.zero_pad(256)])

    // These cost the most, since every substring is rare, shared and repeated.
    :rare_cycles => {
      var rng = random.new(n / 2)
      rng.bytes(8).repeat(32)
    }
  }
}

fn peak_memory() -> Int {
  :ok(_, _, bytes) = Process.resource_usage() else panic("the peak memory couldn't be read")
  bytes
}
