// Lemmas about scores: they fall as a stretch shrinks or more is covered, and fit in 32 bits.

part of scoring

// Whether `later` has the same samples, and covers at least as much.
pub spec fn Scoring.leads_to(self, later: Scoring) -> Bool {
  later.samples == @samples and every key in @covered { later.covered.has(key) }
}

pub proof fn scores_only_fall(earlier: Scoring, later: Scoring, stretch: [u64]) {
  require earlier.leads_to(later)

  claim later.score(stretch) <= earlier.score(stretch)

  if stretch.size > 0 {
    scores_only_fall(earlier, later, stretch[..stretch.size - 1])
  }
}

pub proof fn covered_scores_nothing(scoring: Scoring, stretch: [u64]) {
  require every key in stretch { scoring.covered.has(key) }

  claim scoring.score(stretch) == 0

  if stretch.size > 0 { covered_scores_nothing(scoring, stretch[..stretch.size - 1]) }
}

pub proof fn without_first(scoring: Scoring, stretch: [u64]) {
  require stretch.size > 0

  claim scoring.score(stretch)
    == scoring.score(stretch[1..])
      + if stretch[1..].has(stretch[0]) { 0 } else { scoring.worth(stretch[0]) }

  if stretch.size > 1 {
    before = stretch[..stretch.size - 1]
    without_first(scoring, before)
  }
}

pub proof fn part_scores_no_more(scoring: Scoring, stretch: [u64], from: Int, to: Int) {
  require 0 <= from <= to <= stretch.size
  decreases stretch.size

  claim scoring.score(stretch[from..to]) <= scoring.score(stretch)

  if to < stretch.size {
    part_scores_no_more(scoring, stretch[..stretch.size - 1], from, to)
  } else if from > 0 {
    without_first(scoring, stretch)
    part_scores_no_more(scoring, stretch[1..], from - 1, to - 1)
  }
}

pub spec fn Scoring.total(self) -> Int { @samples.sum(sample => sample.size) }

// Each point of a score is owed to a different substring of the samples.
pub proof fn score_is_at_most_total(scoring: Scoring, stretch: [u64]) {
  claim scoring.score(stretch) <= scoring.total()

  score_is_matched(scoring, stretch)
}

proof fn score_is_matched(scoring: Scoring, stretch: [u64]) {
  claim scoring.score(stretch) <= matches(scoring.samples, stretch)

  if stretch.last() is some(last) {
    before = stretch[..stretch.size - 1]
    score_is_matched(scoring, before)
    one_more_matches(scoring.samples, before, last)
  }
}

spec fn matches(samples: [List<u64>], stretch: [u64]) -> Int {
  claim 0 <= result <= samples.sum(sample => sample.size)

  last = samples.last() else return 0
  matches(samples[..samples.size - 1], stretch) + last.count(key => stretch.has(key))
}

proof fn one_more_matches(samples: [List<u64>], stretch: [u64], key: u64) {
  claim matches(samples, stretch + [key])
    >= matches(samples, stretch)
      + if stretch.has(key) { 0 } else { samples.count(sample => sample.has(key)) }

  if samples.last() is some(last) { one_more_matches(samples[..samples.size - 1], stretch, key) }
}
