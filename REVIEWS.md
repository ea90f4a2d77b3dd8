# Reviews

## 2027-01-07, at 203eedd
I called the installed package from programs that aren't committed, and found two bugs. Neither
loses data or decodes a message wrongly.

### Bugs
**1. A compact dictionary leaves out codes that fit, when its samples have no copies.**
- Input: `train_compact` with a budget of 4,096, on the 10,000 PINs `0000` to `9999`, in order.
- Right answer: README.md says of the six codes that "as many are saved as fit". Every sample has
  the same size and the same number of leftovers, and there's room to learn both. With one more
  sample of 40 `x`s at the front, all six codes are saved in 40 bytes, and the PINs shrink by 32%.
- What it did: it saved one code in 9 bytes, and reported `4000 -> 4000 bytes (0.0% saved)`.
- Likewise, 3-digit codes grow to 3.1 bytes where that extra sample gives 2.0, and random tokens of
  16 base64 characters take 14.8 bytes where it gives 13.0.

**2. A compact message that's over the limit and cut short can be refused for the wrong reason.**
- Input: with `CompactDictionary.new([])`, encode the 256 byte values in order. That gives 260 bytes,
  of which the first four hold the size. Decode the first 259, or the first 200, with `max_bytes: 100`.
- Right answer: `:over_limit`. NOTES.md says that such a message "is refused as over the limit, if
  enough of it is there to give its size".
- What it did: it failed as `:truncated`, and so did a trained dictionary. A message that had shrunk
  gave `:over_limit`. A receiver that waits for more on `:truncated` would go on buffering a message
  that it's bound to refuse.

### For the owner to decide
- **Choosing a budget can lose most of the savings, when a few long samples hold most of the bytes.**
  Take 1,000 samples, of which every hundredth, from the first, is the same 20,000 random letters,
  and the rest are `heartbeat ok`. With a budget of 65,536 and a seed of 4, plain training reports
  95.5% saved. With `choose_budget` it picks 64 and reports 4.4%. Compact goes from 97.6% to 42.6%.
  37 of 100 seeds make that choice, since the trials' tenth has no long sample. README.md and
  NOTES.md warn only of close budgets and of a handful of samples.
- **A handful of samples chooses badly, as README.md warns.** Three copies of 100 different bytes
  get a budget of 64, and take 41 bytes each where the whole budget gives 4.
- **A generous budget is slow.** Compact training on 100,000 id messages takes 0.5 s with a budget
  of 2^56. Choosing takes 2.3 s up to 1 MiB and 16 s up to 2^56, for the same answer, which is within
  the ticket's bound. Without choosing, plain training on 4 million ids takes 5 s at 64 KiB, 43 s at
  16 MiB and 103 s at 1 GiB, of which it uses 44 MiB.
- **Plain `decode` has no limit unless it's given one.** With a 64 KiB dictionary, 60 KB decoded to
  655 MB.
- **The four gaps that you settled earlier are as described.** 17 of one compact message's 40 bit
  flips decoded to the wrong bytes. A dictionary quoted a password that one sample had. Three copies
  of a list of noise reported 76% saved. 200 zeros take 69 bytes with a plain dictionary.

### What else I tried, and found right
- 400 small sets full of ties, with the edges of each option, against a greedy trainer written in
  Python. The plain dictionaries were the same, byte for byte. For both kinds, choosing gave what
  ordinary training gives for the chosen budget.
- The chosen budget against the best for new messages, on 12 sorts of message and 3 to 20,000
  samples. From 30 samples up, it was within 5%. One core and four gave the same bytes.
- Time and memory on 19 sorts of sample, mostly of 20 MB, with stretch sizes from 4 to 4,096. No run
  took 5 s, or more than 26 bytes of memory for each byte.
- Dictionaries at each edge of an address's size, up to 16 MiB + 1, and compact messages of
  4 GiB - 1 and 4 GiB. Every message came back.
- 20,000 damaged compact dictionaries, and 100 random messages for each that loaded. None panicked.
- The benchmark, on a missing, empty or one-line file, blank lines, and bytes that aren't text.

## 2027-01-07, at 356efb4
A second look, at what the review above left out. I called the installed package from programs that
aren't committed, and found one more bug, which gives no wrong answer. The code hasn't changed, so
the two above still stand.

### Bug
**Training on padded records takes over 40 bytes of memory for each byte, at some sample counts.**
- Input: `train` with a budget of 65,536 and the default options, on records of 260 bytes. Record `n`,
  from 0, is `"customer {n}".pad_end(256) + (n % 10_000).zero_pad(4)`.
- Right answer: README.md says "up to about 25" bytes for each byte, which is 0.65 GB for 100,000 of
  these and 6.5 GB for 1,005,000. Nearly the same samples should also take nearly the same memory.
- What it did: it took five times the memory, and twice the time, of a count close by. So a job that
  fitted yesterday can run out of memory today. This is the peak, less that of the samples alone:

  | Records | Their size | Memory | For each byte | Time |
  |-|-|-|-|-|
  | 100,000 | 26 MB | **1.09 GB** | **42** | 1.9 s |
  | 105,000 | 27 MB | 0.22 GB | 8 | 1.0 s |
  | 1,000,000 | 260 MB | 1.9 GB | 7 | 8 s |
  | 1,005,000 | 261 MB | **10.6 GB** | **40** | 17 s |

- Counts of 10,000 and 200,000 did the same, and 50,000 and 205,000 didn't. Records of 512 bytes, with
  one field padded by spaces and one by zeros, jump too, by a factor of three, with either kind.

### For the owner to decide
- **On binary messages, a compact budget under about 640 can learn nothing.** Take 5,000 messages of
  `SENSOR01` and 12 four-byte floats near 20. A budget of 600 saves no code, leaves 123 bytes unused,
  and reports 5% saved. 640 reports 20%, and 1,024 reports 26%. Records of small four-byte integers go
  from 40% at 512 to 62% at 600. The code for leftovers doesn't fit, and the five after it are left
  out with it. That's the order that README.md gives, but it only says what text needs.
- **Callers can implement `Encoder`, and then one claim of `measure` is false.** It says that each
  message counts for at least 1 byte, and at most 10 more than it had. With my own encoders, five empty
  messages counted 0, and five of 100 bytes, in hex, counted 1,000. Those totals are right, and the
  prover refused a claim of mine that relied on the false one. README.md never mentions the trait, so
  it may not be meant for callers.

### What else I tried, and found right
- The ticket's cases 1 to 3, with 40 other sets of samples and seeds. Without choosing, the benchmark
  gives the same dictionary sizes and savings as before the ticket, at about the same speed.
- Training samples of 4 GiB - 1 in all, with both kinds. One byte more fails as too large.
- Eight trainings at once, in tasks and in a parallel loop, gave the bytes that one gives. One
  dictionary served every core at once, and 16 processes training on four cores slowed in proportion.
- Choosing, encoding and decoding in JavaScript and WebAssembly gave the same hash of the bytes as
  native code. I couldn't build for ARM, since the toolchain here has no runtime for it.
- Training and loading a dictionary in a `const`, README.md's first example as it's written,
  `stet release` of the package and of a caller, and `stet prove deps` in a caller.
- Appending 4 million messages to one buffer, by `encode_into` and `decode_into`, takes linear time.
- Nine sorts of message, such as Cyrillic, UTF-16, floats, DNA and flags, at compact budgets from 0 to
  65,536, and two plain ones. Every message came back.
- Samples of 10 MB that are runs, cycles or noise, with stretch sizes up to 2^30. None took 5 s.
- The benchmark, on bad options, a folder and a pipe.
