# smalldict
This Stet package compresses small messages, such as events, log lines and sensor readings, one at a
time. A message of 200 bytes is too short to repeat itself, but it resembles its neighbors. So you
train a dictionary on sample messages, and give it to each receiver once. Each new message is then
written as copies from that dictionary, and the leftover bytes between them.

There are two kinds of dictionary. A plain one is faster, and a [compact](#compact-dictionaries) one
saves more. Read the [warnings and limits](#warnings-and-limits) before you rely on either.

## Train a dictionary and send a message
Add the package to your program with `stet add PATH/TO/smalldict local/smalldict`. Then give `train`
your samples and a budget, which is the most bytes that the dictionary may have.

```stet
import local/smalldict

fn main() {
  texts = List.filled_by(2000, n => "sensor=greenhouse-{n % 7} temperature={n % 311} battery=ok")
  trained = smalldict.train(texts.map(text => text.bytes), budget: 1024)
  Console.print("held out: {trained.savings}")

  encoded = trained.dictionary.encode("sensor=greenhouse-3 temperature=999 battery=ok")

  // The receiver needs just the dictionary's bytes. Make a Dictionary once, and keep it.
  receiver = smalldict.Dictionary.new(trained.dictionary.bytes)
  message = receiver.decode(encoded, max_bytes: 10_000)
  Console.print("{encoded.size} bytes: {message.utf8_lossy()}")
}
```

A tenth of the samples are held out of training, and the savings are measured on those. This prints:

```text
held out: 200 messages, 9122 -> 2011 bytes (78.0% saved)
11 bytes: sensor=greenhouse-3 temperature=999 battery=ok
```

| Call | What it does |
|-|-|
| `train(samples, budget, options)` | It returns a dictionary, the indexes of the samples that were held out, the savings on them, and the budget, which it can [choose](#choosing-a-budget). The options may be left out, and are described in smalldict.stet. |
| `Dictionary.new(bytes)` | It indexes a dictionary that was saved or sent. |
| `dictionary.encode(message)` | It returns the encoded message. |
| `dictionary.decode(encoded, max_bytes)` | It returns the message, or fails with a `DecodeError`. |
| `encode_into`, `decode_into` | These do the same, but append to a buffer that you can reuse. |
| `measure(dictionary, messages)` | It returns the savings on any messages, with either kind of dictionary or an `Encoder` of your own. |

## Compact dictionaries
A compact dictionary also learns which leftover bytes are common, and which sizes and sources of
copies, and writes those in fewer bits. It can copy from earlier in the same message too, which a
plain one can't. So a hex digit costs about four bits, and a repeated id or a run of padding costs a
few bytes.

```stet
import codec
import local/smalldict
import random

fn main() {
  var rng = random.new(1)
  texts = List.filled_by(5000, _ => "request_id={codec.hex(rng.bytes(16))} status=ok")
  trained = smalldict.train_compact(texts.map(text => text.bytes), budget: 4096)
  encoded = trained.dictionary.encode("request_id=5d41402abc4b2a76b9719d911017c592 status=ok")

  receiver = smalldict.CompactDictionary.new(trained.dictionary.bytes)
  message = receiver.decode(encoded, max_bytes: 10_000)
  Console.print("{encoded.size} bytes: {message.utf8_lossy()}")
}
```

This prints:

```text
21 bytes: request_id=5d41402abc4b2a76b9719d911017c592 status=ok
```

| Call | How it differs from the plain one |
|-|-|
| `train_compact(samples, budget, options)` | It takes the same options and holds out the same samples. The budget covers all of `dictionary.bytes`. |
| `CompactDictionary.new(bytes)` | It fails with a `LoadError` if the bytes aren't a usable compact dictionary. |
| `encode`, `encode_into` | A message that the codes would make longer is sent as it is, with a few bytes more. |
| `decode`, `decode_into` | `max_bytes` is required. A message starts with its size, so none of one that's over the limit is built. |

Choose compact if you pay by the byte, and your messages have ids, numbers, repeats or padding.
Choose plain if time matters more, or if what varies is compressed or encrypted, which no code can
shrink. [The benchmark](#demo-and-speed) shows both on your own messages. The table is for 10,000
made-up messages of each sort, with the plain kind first.

| Messages | Budget | Encoded bytes | `encode`, ns | `decode`, ns |
|-|-|-|-|-|
| The demo's JSON events, 203 bytes | 16 KiB | 32 → 22 | 330 → 660 | 100 → 190 |
| A service's traffic, 197 bytes | 64 KiB | 65 → 50 | 570 → 1,540 | 130 → 400 |
| An id of 32 hex digits, 53 bytes | 4 KiB | 38 → 20 | 170 → 380 | 60 → 180 |
| A record padded with zeros, 200 bytes | 4 KiB | 79 → 13 | 690 → 370 | 330 → 150 |

## Choosing a budget
A larger dictionary needs longer addresses, so it can save less. With `choose_budget`, your budget
is an upper limit, and training of either kind works out how much of it is worth using.

```stet
import codec
import local/smalldict
import random

fn main() {
  var rng = random.new(1)
  texts = List.filled_by(10_000, _ => "request_id={codec.hex(rng.bytes(16))} status=ok")
  options = smalldict.Options { choose_budget: true }
  trained = smalldict.train_compact(texts.map(text => text.bytes), budget: 65_536, options)
  Console.print("chose {trained.budget} bytes: {trained.savings}")
}
```

This prints:

```text
chose 128 bytes: 1,000 messages, 53000 -> 19113 bytes (63.9% saved)
```

So a message takes 19 bytes. The whole budget would give a dictionary of about 41 KiB, and a message
would take 20.7.

## Warnings and limits
Each of these holds for both kinds of dictionary, unless it names one.

### Sending and receiving
- **There's no checksum.** A flipped bit, or another dictionary, can decode to the wrong bytes, so
  whatever carries your messages should guard them and say which dictionary they need. Some damage
  to a compact dictionary goes unnoticed when it's loaded, such as any to the part that's copied
  from.
- **Pass `max_bytes` for input that you don't trust.** Without it, plain decoding has no limit.
  Compact decoding requires it, since 15 bytes can stand for 4 GiB.
- **Neither kind can read the other's messages.**
- **A message that resembles nothing grows a little.** One of up to 16 KiB grows by at most 3 bytes,
  or 4 with a compact dictionary, and a longer one by at most 10.
- **A leftover byte that training never saw can cost a compact dictionary 12 bits.** So train on
  samples that have the kinds of bytes that you'll send.

### Samples and savings
- **A dictionary quotes its samples.** It keeps whatever lies between the parts that they share,
  even a password that only one sample had. Train only on what every receiver may read.
- **Don't train on a list that was duplicated by accident.** A held-out sample counts even if a
  training sample has the same bytes, so the report is inflated: 300 messages of the demo's traffic
  report 66% saved, and three copies of them 86%.
- **Messages that drift over time will save less later than was reported.** The held-out samples are
  drawn from all over the list, and not from its end. Use `measure` on recent messages to see when
  to train again.
- **Training needs at least two samples.** A dictionary, and the total of its training samples, must
  each be under 4 GiB.

### Small compact budgets
- **With a budget under 160, binary messages may learn no code at all.** If the code for leftovers
  doesn't fit, the other five are left out with it, and their room goes unused. Readings of 12
  floats take about 53 bytes with a budget of 159, 46 with 160, and 40 with 256.
- **With a budget of 0, only repeats within a message shrink.** The dictionary then has no bytes,
  and it still loads.

### A chosen budget
**The choice can be far too small,** if [the trials](#how-a-budget-is-chosen) miss a rare, long kind
of message. If you have such messages, also train without choosing, and compare the savings. There
are three ways to miss one:
- No sample joins a tenth that has its twentieth of the bytes. So a rare kind with up to about half
  of the bytes can go unseen, and so can a second rare kind once the first is there.
- The longest samples may be unlike the rest. One huge sample of noise can be all that joins.
- A kind is only learned if two of its samples are left to build from.

With only a handful of samples the trials have little to go on, and tend to tie at 64. Where budgets
come close, another may happen to report a little more than the chosen one.

### Memory
Training takes about 2.5 bytes for each byte of a service's traffic, and about 8 for padded records.
For any samples that weren't built to defeat its hash tables, allow 35 bytes for each byte, 64 for
each sample, 1 MB, and the dictionary's index. Samples that were built for that have taken up to
about 95 bytes for each byte. All of these are measured, and not proved.

An index takes 8 to 20 bytes for each byte of a dictionary of up to 64 KiB, and 16 to 36 for a
larger one. A compact dictionary also keeps a second copy of the part that's copied from, and 54 KiB
of tables.

## How it trains
A dictionary is made of stretches, which are pieces of the training samples. Each substring of 6
bytes is worth the number of those samples that share it. The stretch of up to 128 bytes whose
substrings are worth the most goes into the dictionary, and those substrings are worth nothing from
then on. That repeats until the budget is spent, or nothing that's shared is left. This gathering
uses every core that's idle, and gives the same dictionary on any number of them.

A compact dictionary then encodes the training samples twice, and fits its codes to what it wrote.
That's done on one core, and adds about 3 µs for each sample of 200 bytes.

### How a compact budget is divided
Training keeps 48 bytes and an eighth of the budget, but no more than 384 bytes, for the codes. The
stretches are those that `train` would gather with the rest: 40 bytes of a budget of 100, 827 of
1,000, and 3,712 of 4,096. Whatever they don't use is left for the codes too. There are six codes to
learn, and that for leftover bytes comes first. As many are saved as fit, and the others are
built-in defaults. For text, the first takes about 50 bytes and all six up to about 150.

For binary messages, the code for leftovers takes up to 129 bytes. If it doesn't fit, and the budget
is 160 or more, training also builds a second dictionary, whose stretches are those that `train`
would gather with the budget less 160. It keeps whichever encodes the training samples in fewer
bytes, and the first wins a tie. That takes about twice as long, and only happens with a
budget under 648.

A code that the samples have no use for doesn't keep later ones out. It stays the default if there's
room to save that. Otherwise it's saved in about 5 bytes, and a message that does need it takes a
little more.

### How a budget is chosen
Training tries your budget and each smaller power of two from 64 up, so 1,000 means 64, 128, 256,
512 and 1,000. Each trial builds a dictionary from nine tenths of the training samples, and encodes
the other tenth. The fewest encoded bytes win, not counting the dictionary, and the smaller budget
wins a tie. You then get just what ordinary training gives for that budget. It all takes 1 to 1.5
times as long as training once at each of them.

If that tenth holds less than a twentieth of the training samples' bytes, other training samples
join it until it holds that much. The longest go first, and the earliest on a tie. The trials aren't
built from those that join, and one sample is always left to build from.

The held-out samples have no part in the choice, so it doesn't inflate the reported savings.

## Demo and speed
    stet build demo/main.stet -o tmp/demo && tmp/demo
    stet build demo/load.stet -o tmp/load && tmp/load
    stet build demo/bench.stet -o tmp/bench && tmp/bench

The demo trains on made-up JSON events of about 200 bytes. To try both kinds on your own messages,
give `tmp/bench` a file that has one on each line. With `--choose-budget`, it shows how much of
`--budget` each kind chose. `tmp/load` trains a plain 64 KiB dictionary on 200,000 messages of a
service's made-up traffic, and then codes five million more. These are its results on a shared 2 GHz
Xeon.

| Saved | Training | Indexing | `encode` | `decode` |
|-|-|-|-|-|
| 67% | 1 s on four cores, or 2.5 s on one | 0.7 ms | 750 ns a message | 190 ns a message |

A message with fewer copies is quicker: the demo's events take about 400 ns and 140 ns.

## What's proved
These hold for every input. Unless one names a kind, it's for both. The calls' claims are in
smalldict.stet, coder/dictionary.stet and coder/compact/dictionary.stet, and the rules that take
several calls are in proved.stet. The claims on choosing a budget and on a second compact dictionary
are in trainer/choosing.stet and trainer/building.stet.

### Coding
- Every message comes back exactly, to a receiver that has only the dictionary's bytes, with any
  `max_bytes` that the message fits.
- A message of up to 16 KiB grows by at most 3 bytes, or 4 with a compact dictionary, and a longer
  one by at most 10.
- Decoding accepts just the valid messages that fit `max_bytes`, and returns the bytes, or the
  failure, that the format gives them. coder/format.stet and coder/compact/format.stet are those
  formats.
- If some bytes decode, then cutting them short anywhere makes them fail as `:truncated`.
- `encode_into` and `decode_into` keep what your buffer had, and a failure adds nothing to it.
- Loading, encoding and decoding always end, and never panic.
- All of that holds for any bytes that load as a compact dictionary, however damaged they are.
- If a compact message decodes, then adding any bytes to it makes it fail as `:trailing_bytes`.
- A compact message that's longer than `max_bytes` fails as `:over_limit` once enough of it is there
  to give its size, wherever it's cut after that and whatever follows. No compact message fails that
  way unless it states a size over `max_bytes`.

### Training
- A dictionary that training returns is never larger than the budget that it reports. That's the
  one you gave or, only if you asked it to choose, a smaller power of two from 64 up.
- The dictionary is a series of stretches of the training samples. Each scored something when it was
  added, and no stretch that there was room for scored more. Training only stops when none that fits
  would score. A compact dictionary's stretches follow this rule within their share of the budget,
  or within the budget less 160.
- A compact dictionary is the second one just when the first has no code and under 160 bytes of room
  for them, the budget is 160 or more, and the second encodes the training samples in fewer bytes.
- A stretch scores, for each different substring in it, the number of training samples that have
  that substring. One earns nothing if only one sample has it, or if the dictionary already does,
  even where two stretches join. trainer/scoring.stet is the whole rule.
- Trimming the ends of a stretch never lowers its score.
- Each sample is either trained on or held out, and never both, though two samples with the same
  bytes may fall on different sides. Both kinds hold out the same ones.
- The held-out samples have no effect on the dictionary, or on the choice of a budget. The reported
  savings are what `measure` gives for them.
- Ordinary training with the chosen budget gives the same saved bytes, held-out samples and savings.
- The chosen budget is the one whose trial counts the fewest bytes, and the smaller wins a tie. With
  just one training sample there are no trials, and the smallest is chosen. That a trial builds the
  right dictionary and counts the right bytes is only tested.
- The trials are compared on at least a twentieth of the training samples' bytes, unless just one
  sample is left to build from, and no sample is on both sides. Samples only join a tenth that has
  less, the longest first and then the earliest. That no more join than are needed is only tested.
- `measure` gives the number of messages, their total size, and the total size of what `encode`
  returns for them. With either kind of dictionary, that's at least 1 byte for each message, and at
  most 10 more for each than they had. No such bound holds for an `Encoder` of your own.
- Training fails if there are fewer than two samples, or if the training samples or the stretches
  come to 4 GiB or more. Choosing may also fail if your budget is 4 GiB or more. Nothing else makes
  training fail.
- Training and `measure` always end. They can only panic if a total of sizes passes 64 PiB, or
  overflows an Int.

### Where the proofs stop
The proofs don't cover running out of memory, how long a call takes, or an `Encoder` of your own.
They take the standard library's claims as given, and that a parallel loop gives an ordinary loop's
result. Many indexes and sums are still checked at run time, and `stet add` counts those as unproved
guards. The claims above show that they don't fail in those calls.

Nothing proves that a message shrinks: an encoder that never copied would keep every rule above. Nor
is the chosen budget proved to be the best for new messages, and it can be
[far too small](#a-chosen-budget).

The lemmas are in coder/proofs/, coder/compact/proofs/ and trainer/proofs/. `stet doc FILE --code`
prints a file without its proofs. Proving everything from scratch takes about seven minutes on four
cores.

## What's only tested
- A plain dictionary finds the copies that a slow model does, byte for byte, in `encode` and in
  `encode_into`. On the demo's events, its output is within 5% of that from a full search, with
  dictionaries of 512 bytes and 4 KiB. The gap grows with the dictionary, to about 10% at 64 KiB.
- The earliest stretch wins a tie, and trimming drops all that it can. The trainer is compared, byte
  for byte, with a slow model that scores every stretch afresh.
- The dictionary doesn't depend on how training is divided among the cores.
- The chosen budget is the one that you'd find by running the trials by hand.
  It's the same on one core as on several, and choosing takes at most twice as long as training once
  at each budget.
- A long `stretch_size` doesn't make training many times slower.
- Training on 25 to 50 MB of padded records takes at most 12 bytes of memory for each byte, and
  on the costliest ordinary samples that we know, at most 35.
- The held-out samples come from all over the list, and are listed in rising order.
- The percentage and the text of a `Savings` are right, and the reported savings are close to what
  new events save.
- The formats are the intended ones: each coder is tried on messages that were worked out by hand.
- A compact dictionary makes ids, repeats, padding and common copies cheap, and the demo's JSON
  takes at most three quarters of the plain kind's bytes at 4 KiB. Its speed is only measured by
  hand.
- It saves as many codes as fit, even after one that the samples have no use for, and binary records
  shrink with any budget from 160 up.
- It gives the right reason for bytes that it won't load.
- A compact message that's over the limit is refused before any of it is built.
- Each failure shows as the right words, and the examples above print what's shown.

## Where things are
| Place | What's there |
|-|-|
| smalldict.stet | It has the public calls and their options. |
| coder/ | It encodes and decodes. The format of a plain message is described at the top of wire.stet. |
| coder/compact/ | It does the same for the compact kind. The format of a message is at the top of packing.stet, and that of a dictionary in header.stet. |
| trainer/ | It trains. Start at building.stet, which makes a dictionary for one budget, or choosing.stet, which picks the budget. |
| demo/ | It has the demo, the benchmarks, and the made-up messages that they use. |
| NAME.tests, beside a module | It tests that module's own parts, often against a slow model. |
| tests/ | These tests use just the public calls, as a user would. samples.stet makes the samples that tests share. |
| test/ | These scripts check what only a built program shows: memory, time, several cores, large inputs and installing. |

`stet test` runs all the .tests files, and `stet test --scripts` runs the scripts too. The folder
names tests/ and test/ are the ones that Stet looks for.
