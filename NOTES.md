# Notes

## Open questions
None.

## Rules that must always hold
Unless a rule names a kind of dictionary, it holds for both, plain and compact.
1. My dictionary is never larger than the budget that I gave.
2. My budget goes to the best stretch each time, and a substring that the dictionary already has
   earns nothing more.
3. The savings that I'm told were measured on samples that had no effect on my dictionary, nor on
   the budget that's chosen.
4. If training chooses my budget, it's the one that I gave or a smaller power of two from 64 up. I
   get just what ordinary training gives for it, byte for byte, with the same samples and options.
5. Every message comes back exactly, from its encoded bytes and the dictionary's bytes alone. That
   holds whatever bytes I load as a compact dictionary, unless they're refused, and none of them
   make anything crash.
6. No input crashes the decoder or makes it write more than I allowed, and a message that was cut
   short is refused. A compact message whose stated size is over my limit is refused as over the
   limit, however it was written and wherever it's cut after that size.
7. A message that resembles nothing grows by only a few bytes. One of up to 16 KiB grows by at most
   3, or 4 with a compact dictionary, and a longer one by at most 10.
8. Receivers never need an update. Whatever one version of the package saves or encodes, every other
   version that has that kind of dictionary loads and decodes.

## Other rules
- A stretch lies inside one sample, and loses the ends that earn nothing, so a long run of one byte
  at an end is cut short.
- Stretches may overlap in their sample, so with budget to spare a dictionary can be larger than its
  samples.
- The held-out share is rounded down, but is at least one sample.
- The trials are compared on a tenth of the training samples whatever the held-out share is. That's
  also rounded down but at least one, and the seed decides which they are.
- A trial builds a second compact dictionary as training does, and compares the two on the samples
  that the trial is built from.
- Choosing fails as too large if the stretches for any budget that it tries come to 4 GiB.
- A compact copy from earlier in the message may overlap itself. One from before the message's start
  is refused as `:outside_dictionary`.
- A compact message that runs past its stated size is refused as `:bad_count`, and so is a stated
  size that doesn't fit in 64 bits. Any other size that no message could have is over the limit.
- A compact dictionary carries a message of 4 GiB or more, but doesn't shrink it.
