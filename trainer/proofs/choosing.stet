// Why a trial's samples are never too large to train on.

part of choosing

// Some of the samples, with none taken twice, are no larger than all of them.
proof fn part_is_smaller(samples: [[u8]], indexes: [Size], picked: [[u8]]) {
  require picked.size == indexes.size, rise_below(indexes, samples.size)
  require every at, index in indexes { picked[at] == samples[index] }

  claim picked.sum(sample => sample.size) <= samples.sum(sample => sample.size)

  if indexes.last() is some(last) {
    part_is_smaller(samples[..last], indexes[..indexes.size - 1], picked[..picked.size - 1])
  }
}
