# smalldict
A message of 200 bytes is too short to repeat itself, but it resembles its neighbors. This Stet
package trains a shared dictionary on sample messages, and then writes each new message as copies
from that dictionary and leftover bytes.

Add it to a program with `stet add PATH/TO/smalldict local/smalldict`.

```stet
import local/smalldict

fn main() {
  texts = List.filled_by(2000, n => "sensor=greenhouse-{n % 7} temperature={n % 311} battery=ok")
  trained = smalldict.train(texts.map(text => text.bytes), budget: 1024)
  Console.print("held out: {trained.savings}")

  encoded = trained.dictionary.encode("sensor=greenhouse-3 temperature=999 battery=ok")

  // The receiver needs just the dictionary's bytes. Make a Dictionary once, and keep it.
  receiver = smalldict.Dictionary.new(trained.dictionary.bytes)
  message = receiver.decode(encoded, max_bytes: 10_000)
  Console.print("{encoded.size} bytes: {message.utf8_lossy()}")
}
```

| Call | What it does |
|-|-|
| `train(samples, budget, options)` | Returns a dictionary, the samples that were held out, and the savings on them. The options may be left out, and are described in smalldict.stet. |
| `Dictionary.new(bytes)` | Indexes a dictionary that was saved or sent. |
| `dictionary.encode(message)` | Returns the encoded message. |
| `dictionary.decode(encoded, max_bytes)` | Returns the message, or fails with a `DecodeError`. Without `max_bytes` there's no limit. |
| `encode_into`, `decode_into` | The same, but they append to a buffer that you can reuse. |
| `measure(dictionary, messages)` | Returns the savings on any messages. |

**There's no checksum.** A flipped bit, or another dictionary, can decode to the wrong bytes, so
whatever carries your messages should guard them and say which dictionary they need. The format is
described at the top of coder/wire.stet.

## How it trains
A tenth of the samples are set aside. In the rest, each substring of 6 bytes is worth the number of
samples that share it. The stretch of up to 128 bytes whose substrings are worth the most goes into
the dictionary, and those substrings are worth nothing from then on. That repeats until the budget
is spent, or nothing that's shared is left.

Training uses every core that's idle, and gives the same dictionary on any number of them.

## Demo and speed
    stet build demo/main.stet -o tmp/demo && tmp/demo
    stet build demo/load.stet -o tmp/load && tmp/load
    stet build demo/bench.stet -o tmp/bench && tmp/bench

The demo trains on made-up JSON events of about 200 bytes. To try your own messages, give
`tmp/bench` a file that has one on each line. `tmp/load` trains a 64 KiB dictionary on 200,000
messages of a service's made-up traffic, and then codes five million more. On a shared 2 GHz Xeon:

| Saved | Training | Indexing | `encode` | `decode` |
|-|-|-|-|-|
| 67% | 1 s on four cores, or 2.5 s on one | 0.7 ms | 750 ns a message | 190 ns a message |

A message with fewer copies is quicker: the demo's events take about 400 ns and 140 ns. Training
takes about 2.5 bytes of memory for each byte of such traffic, and up to about 20 for other samples.
An index takes 8 to 20 for each byte of a dictionary of up to 64 KiB, and 16 to 36 for a larger one.

## What's proved
- A dictionary that `train` returns is never larger than its budget.
- Each sample is either trained on or held out, and never both. The dictionary is gathered from the
  first group alone, and the reported savings are what `measure` gives for the second.
- No input makes decoding panic, run forever or return more than `max_bytes`, short of running out
  of memory. A `decode_into` that fails leaves your buffer as it was.

## What's only tested
- Every message decodes exactly from its own bytes and the dictionary's, and one that's cut short is
  refused.
- Each stretch is the best one left, and a covered substring earns nothing. The trainer is compared,
  byte for byte, with a plain version that scores every stretch afresh.
- The encoder and the decoder give the same bytes and the same failures as plain versions.
- The dictionary doesn't depend on how training is divided among the cores.
- `train` succeeds on any two or more samples, if those that it trains on total under 4 GiB.
- `measure` adds up the right sizes, and the reported savings are close to what new events save.
- A message of up to 16 KiB grows by at most 3 bytes.
- On the demo's events, the encoder's output is within 5% of that from a full search.

Indexes and sums in the trainer and the encoder are checked at run time, where they aren't proved.
