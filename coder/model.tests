// A slow model of the encoder, which the real one has to agree with, byte for byte. It looks up
// every position in turn, and has no filter, windows or vectors.

import ./wire { Addressing, Span }

pub type ModelEncoder {
  bytes: List<u8>,
  bits: Int,
  long: Map<u64, List<Size>>,
  short: Map<u64, Size>,
}

pub fn ModelEncoder.new(bytes: [u8]) -> ModelEncoder {
  bits = u64(max((bytes.size - 1) / 2, 1)).bit_width()
  var long = Map<u64, List<Size>>(), short = Map<u64, Size>()
  for at in 0..bytes.size {
    if bytes.le32(at) is some(key) { _ = short.get_or_insert(slot(key, bits + 2), at) }
    if bytes.le64(at) is some(key) {
      edit bucket = long.get_or_insert(slot(key, bits), [])
      if bucket.size < 4 { bucket.push(at) }
    }
  }

  ModelEncoder { bytes, bits, long, short }
}

fn slot(key: u64, bits: Int) -> u64 { (key *% 0x9e37_79b9_7f4a_7c15) >> (64 - bits) }

fn ModelEncoder.find(self, rest: [u8]) -> Span {
  var best = Span { start: 0, size: 0 }
  if rest.le64(0) is some(key) and @long.get(slot(key, @bits)) is some(bucket) {
    for start in bucket {
      size = rest.common_prefix(@bytes[start..]).size
      if size > best.size { best = Span { start, size } }
    }
  }

  if best.size >= 8 { return best }
  start = @short.get(slot(rest.load_le32(0), @bits + 2)) else 0
  Span { start, size: rest.common_prefix(@bytes[start..]).size }
}

pub fn ModelEncoder.encode(self, message: [u8]) -> List<u8> {
  addressing = Addressing.new(u32(@bytes.size))
  var output = List<u8>(), written = 0, at = 0
  while at + 4 <= message.size {
    found = @find(message[at..])
    back = message[written..at].common_suffix(@bytes[..found.start]).size
    span = Span { start: found.start - back, size: found.size + back }
    leftovers = message[written..at - back]
    if found.size >= 4 and span.size >= wire.step_cost(leftovers.size, span, addressing) {
      wire.put_step(edit output, leftovers, span, addressing)
      at += found.size
      written = at
    } else {
      at += 1
    }
  }

  wire.put_last_step(edit output, message[written..])
  output
}
