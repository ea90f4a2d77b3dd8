# Notes

## Open questions
None.

## Rules that must always hold
All but the seventh and the tenth hold for both kinds of dictionary, plain and compact.
1. My dictionary is never larger than the budget that I gave.
2. My budget goes to the best stretch each time, and a substring that the dictionary already has
   earns nothing more.
3. The savings that I'm told were measured on samples that had no effect on my dictionary, nor on
   the budget that's chosen.
4. Every message comes back exactly, from its encoded bytes and the dictionary's bytes alone.
5. No input crashes the decoder or makes it write more than I allowed, and a message that was cut
   short is refused.
6. A message that resembles nothing grows by only a few bytes.
7. Whatever bytes I load as a compact dictionary, nothing crashes: either they're refused, or every
   message that I encode with them comes back exactly.
8. If training chooses my budget, I get just what ordinary training gives for that budget, byte for
   byte, with the same samples and options.
9. A chosen budget is the one that I gave, or a smaller power of two from 64 up.
10. A compact message whose stated size is over my limit is refused as over the limit, however it was
    written and wherever it's cut after that size.
11. Receivers need no update: what was saved or encoded before still loads and decodes, and they can
    read what's saved and encoded now.

## Other rules
- A substring counts once for each sample that has it, and is worth nothing if only one does.
- A substring that's formed where two stretches join in the dictionary counts as covered.
- A stretch lies inside one sample, and the earliest wins a tie.
- A stretch loses the ends that earn nothing, so a long run of one byte at an end is cut short.
- A stretch may keep bytes that only one sample has.
- A plain dictionary's copies come only from the dictionary. A compact one's may also come from
  earlier in the message, and may overlap themselves.
- A compact dictionary's budget covers its stretches and all that it learned, and may be 0.
- A trial builds a second compact dictionary as training does, and compares the two on the samples
  that the trial is built from.
- With a compact dictionary, a message of up to 16 KiB grows by at most 4 bytes, and a longer one by
  at most 11.
- Compact decoding always takes a limit, and refuses a message that's over it without building it.
- A stated size that no message could have is over the limit too. One that doesn't fit in 64 bits is
  refused as `:bad_count`.
- A compact copy from before the message's start is refused as `:outside_dictionary`, and a message
  that runs past its stated size as `:bad_count`.
- A compact dictionary carries a message of 4 GiB or more, but doesn't shrink it.
- No bytes at all load as a compact dictionary, since that's what a budget of 0 gives.
- There's no checksum, so a damaged message or dictionary, or the wrong one, may go unnoticed.
- A held-out sample counts even if a training sample has the same bytes.
- The held-out share is rounded down, but is at least one sample, so training needs two.
- A dictionary, and the total of its training samples, must each be under 4 GiB.
- Stretches may overlap in their sample, so with budget to spare a dictionary can be larger than its
  samples.
- The chosen budget is the one that gives the fewest encoded bytes, not counting the dictionary, and
  the smaller wins a tie.
- Budgets are compared on training samples, never on held-out ones. That's a tenth of them whatever
  the held-out share is, rounded down but at least one, and any that join it. The seed decides which.
- With just one training sample there's nothing to compare budgets on, so the smallest is chosen.
- Choosing fails as too large if the stretches for any budget that it tries come to 4 GiB.
