// Counts the samples that have one substring, and notices where it comes again in the same sample.

// A substring that last occurred at `previous`, in the same sample and within a stretch's reach.
pub data Repeat { position: u32, previous: u32 }

pub data Tally { samples: u32 = 0, after_last: u32 = 0 }

// Counts an occurrence in the sample that starts at `base`. Positions have to come in rising order.
pub inline fn Tally.add(edit self, position: u32, base: u32, reach: Size) -> Repeat? {
  after_previous = replace(edit @after_last, position + 1)
  if after_previous <= base {
    @samples += 1
    return none
  }

  previous = after_previous - 1
  if position - previous < reach { Repeat { position, previous } } else { none }
}

// A substring is worth the number of samples that have it, or nothing if only one does.
pub fn worth_of(samples: u32) -> u32 {
  if samples > 1 { samples } else { 0 }
}
