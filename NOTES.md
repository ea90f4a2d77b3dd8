# Notes

## Open questions
- **Should a held-out sample count if a training sample has the very same bytes?** It does today.
  Samples are held out by position, since real traffic repeats itself and those savings are real.
  A list that was duplicated by accident will report more than new messages would save: 300
  messages of the demo's traffic report 66%, and three copies of them 86%.
- **Should a damaged message, or the wrong dictionary, always be noticed?** It isn't today. A
  checksum would be a large share of a tiny message, so that's left to whatever carries it.
- **Should a stretch keep a run of one byte at its end?** It doesn't today, since the run's repeats
  earn nothing. So records that end in 175 zeros save 60%, whatever the budget. Keeping the run
  would save 86% on those, but 1 to 3 points less on fields that are padded with spaces.
- **Should a dictionary leave out bytes that only one sample has?** It doesn't today, if they lie
  between two shared parts of a stretch, so a secret in a sample can reach every receiver. Ending a
  stretch there would change every dictionary, and still keep a secret that two samples share.

## Rules that must always hold
1. My dictionary is never larger than the budget that I gave.
2. My budget goes to the best stretch each time, and a substring that the dictionary already has
   earns nothing more.
3. The savings that I'm told were measured on samples that had no part in training.
4. Every message comes back exactly, from its encoded bytes and the dictionary's bytes alone.
5. No input crashes the decoder or makes it write more than I allowed, and a message that was cut
   short is refused.
6. A message that resembles nothing grows by only a few bytes.

## Other rules
- A substring counts once for each sample that has it, and is worth nothing if only one does.
- A substring that's formed where two stretches join in the dictionary counts as covered.
- A stretch lies inside one sample, and the earliest wins a tie.
- A stretch loses the ends that earn nothing, so a long run of one byte at an end is cut short.
- Copies come only from the dictionary, and never from earlier in the message.
- The held-out share is rounded down, but is at least one sample, so training needs two.
- A dictionary, and the total of its training samples, must each be under 4 GiB.
- Stretches may overlap in their sample, so with budget to spare a dictionary can be larger than its
  samples.
