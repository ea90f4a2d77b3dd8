# smalldict
A message of 200 bytes is too short to repeat itself, but it resembles its neighbors. This Stet
package trains a shared dictionary on sample messages, and then writes each new message as copies
from that dictionary and leftover bytes.

Add it to a program with `stet add PATH/TO/smalldict local/smalldict`.

```stet
import local/smalldict

fn main() {
  texts = List.filled_by(2000, n => "sensor=greenhouse-{n % 7} temperature={n % 311} battery=ok")
  trained = smalldict.train(texts.map(text => text.bytes), budget: 1024)
  Console.print("held out: {trained.savings}")

  encoded = trained.dictionary.encode("sensor=greenhouse-3 temperature=999 battery=ok")

  // The receiver needs just the dictionary's bytes. Make a Dictionary once, and keep it.
  receiver = smalldict.Dictionary.new(trained.dictionary.bytes)
  message = receiver.decode(encoded, max_bytes: 10_000)
  Console.print("{encoded.size} bytes: {message.utf8_lossy()}")
}
```

| Call | What it does |
|-|-|
| `train(samples, budget, options)` | Returns a dictionary, the samples that were held out, and the savings on them. The options may be left out, and are described in smalldict.stet. |
| `Dictionary.new(bytes)` | Indexes a dictionary that was saved or sent. |
| `dictionary.encode(message)` | Returns the encoded message. |
| `dictionary.decode(encoded, max_bytes)` | Returns the message, or fails with a `DecodeError`. Without `max_bytes` there's no limit. |
| `encode_into`, `decode_into` | The same, but they append to a buffer that you can reuse. |
| `measure(dictionary, messages)` | Returns the savings on any messages. |

**There's no checksum.** A flipped bit, or another dictionary, can decode to the wrong bytes, so
whatever carries your messages should guard them and say which dictionary they need. The format is
described at the top of coder/wire.stet.

**A dictionary quotes its samples.** A stretch keeps whatever lies between its shared parts, even a
password that only one sample had. Train only on what every receiver may read.

## How it trains
A tenth of the samples are set aside. In the rest, each substring of 6 bytes is worth the number of
samples that share it. The stretch of up to 128 bytes whose substrings are worth the most goes into
the dictionary, and those substrings are worth nothing from then on. That repeats until the budget
is spent, or nothing that's shared is left. A larger dictionary needs longer addresses, and can save
less, so compare the savings at a few budgets.

Training uses every core that's idle, and gives the same dictionary on any number of them.

## Demo and speed
    stet build demo/main.stet -o tmp/demo && tmp/demo
    stet build demo/load.stet -o tmp/load && tmp/load
    stet build demo/bench.stet -o tmp/bench && tmp/bench

The demo trains on made-up JSON events of about 200 bytes. To try your own messages, give
`tmp/bench` a file that has one on each line. `tmp/load` trains a 64 KiB dictionary on 200,000
messages of a service's made-up traffic, and then codes five million more. On a shared 2 GHz Xeon:

| Saved | Training | Indexing | `encode` | `decode` |
|-|-|-|-|-|
| 67% | 1 s on four cores, or 2.5 s on one | 0.7 ms | 750 ns a message | 190 ns a message |

A message with fewer copies is quicker: the demo's events take about 400 ns and 140 ns. Training
takes about 2.5 bytes of memory for each byte of such traffic, and up to about 25 for other samples.
Tiny samples take more, since each needs up to about 64 bytes of its own. An index takes 8 to 20
bytes for each byte of a dictionary of up to 64 KiB, and 16 to 36 for a larger one.

## What's proved
These hold for every input. The calls' claims are in smalldict.stet and coder/dictionary.stet, and
the rules that take several calls are in proved.stet.

**Coding**
- Every message comes back exactly, to a receiver that has only the dictionary's bytes, with any
  `max_bytes` that the message fits.
- A message of up to 16 KiB grows by at most 3 bytes, and a longer one by at most 10.
- Decoding accepts just the valid messages that fit `max_bytes`, and returns the bytes, or the
  failure, that the format gives them. coder/format.stet is that format.
- If some bytes decode, then cutting them short anywhere makes them fail as `:truncated`.
- `encode_into` and `decode_into` keep what your buffer had, and a failure adds nothing to it.
- Indexing, encoding and decoding always end, and never panic.

**Training**
- A dictionary that `train` returns is never larger than its budget.
- It's a series of stretches of the training samples. Each scored something when it was added, and
  no stretch that there was room for scored more. It only stops when none that fits would score.
- In that score, a substring that the dictionary already has earns nothing, even if it was formed
  where two stretches join. trainer/scoring.stet is the whole rule.
- A trimmed stretch lies inside the stretch that won, and scores as much.
- Each sample is either trained on or held out, and never both. The dictionary is gathered from the
  first group alone, and the reported savings are what `measure` gives for the second.
- `measure` gives the number of messages, their total size, and the total size of what `encode`
  returns for them.
- `train` always ends. It fails just when there are fewer than two samples, or when the training
  samples or the stretches that it gathered come to 4 GiB or more. It can only panic if a sum
  overflows an Int or a total of sizes passes 64 PiB, and the same goes for `measure`.

**Where the proofs stop.** They don't cover running out of memory, or how long a call takes. They
take the standard library's claims as given, and that a parallel loop gives a plain loop's result.
Nothing proves that a message shrinks: an encoder that never copied would keep every rule above.
Many indexes and sums are still checked at run time, and `stet add` counts those as unproved guards.
The claims above show that they don't fail in those calls.

The lemmas are in coder/proofs/ and trainer/proofs/. `stet doc FILE --code` prints a file without its
proofs. Proving everything from scratch takes about seven minutes on four cores.

## What's only tested
- The encoder finds the copies that a plain version does, byte for byte, in `encode` and in
  `encode_into`. On the demo's events, its output is within 5% of that from a full search, with
  dictionaries of 512 bytes and 4 KiB. The gap grows with the dictionary, to about 10% at 64 KiB.
- The earliest stretch wins a tie, and trimming drops all that it can. The trainer is compared, byte
  for byte, with a plain version that scores every stretch afresh.
- The dictionary doesn't depend on how training is divided among the cores.
- A long `stretch_size` doesn't make training many times slower.
- The held-out samples come from all over the list, and are listed in rising order.
- The percentage and the text of a `Savings` are right, and the reported savings are close to what
  new events save.
- The format is the intended one: the coder is tried on messages that were worked out by hand.
