// Chooses a message's copies. At each position it weighs the match that the stretches have against
// one from earlier in the message, and takes the better if it costs fewer bits than leftovers
// would.

import ../dictionary { Dictionary }
import ../wire { Span, min_copy }
import ./codebook { Codebook }
import ./packing { Match, are_matches, copy_cost, end_of, is_match }

// Earlier positions are kept in a hash table that's sized for the message, up to this many bits.
const max_table_bits = 18

pub simd fn find_matches(book: Codebook, stretches: Dictionary, message: [u8]) -> List<Match> {
  require message.size < 1 << 32

  claim never panics
  claim terminates
  claim are_matches(stretches.bytes, message, result)

  bits = min(u64(message.size).bit_width() + 1, max_table_bits)
  var latest = List.filled(1 << bits, u32(0)), matches = List<Match>()
  var written: Size = 0, at: Size = 0
  matches.reserve(16)
  while message.le32(at) is some(key) {
    // The tables only guess, and each match is compared with the message before it's kept.
    invariant are_matches(stretches.bytes, message, matches)
    invariant written == end_of(matches, matches.size) and written <= at
    invariant latest.size == 1 << bits and every position in latest { position <= at }
    decreases message.size - at

    earlier: Size = replace(edit latest[slot(key, bits)], u32(at))
    is_repeat = message.load_le32(earlier) == key and earlier < at
    var best = Match { at, size: 0, source: :start(0) }, best_saving = 0
    if stretches.may_have(key) and from_stretches(stretches, message, written, at) is some(one) {
      (best, best_saving) = (one, saving(book, message, one))
    }

    if is_repeat {
      one = from_earlier(message, written, at, earlier)
      saved = saving(book, message, one)
      if saved > best_saving { (best, best_saving) = (one, saved) }
    }

    if best_saving <= 0 {
      at += 1
      continue
    }

    matches.push(best)
    written = best.at + best.size
    at = written

    // The rest of a copy isn't worth the time, but its last byte finds a run that goes on after it.
    if message.le32(at - 1) is some(last) { latest[slot(last, bits)] = u32(at - 1) }
  }

  matches
}

inline fn slot(key: u32, bits: Int) -> Int { Int((key *% 0x9e37_79b1) >> (32 - bits)) }

// A table can miss the first bytes of a match, so these two look back as far as `written`.
inline fn from_stretches(stretches: Dictionary, message: [u8], written: Size, at: Size) -> Match? {
  proved require written <= at <= message.size - min_copy

  claim if result is some(one) {
    is_match(stretches.bytes, message, one) and written <= one.at and at < one.at + one.size
  }

  found = stretches.find(message[at..])
  if found.size < min_copy { return none }
  back = message[written..at].common_suffix(stretches.bytes[..found.start]).size
  Match { at: at - back, size: found.size + back, source: :start(found.start - back) }
}

inline fn from_earlier(message: [u8], written: Size, at: Size, earlier: Size) -> Match {
  proved require written <= at <= message.size - min_copy and earlier < at
  proved require message.load_le32(earlier) == message.load_le32(at)

  claim is_match([], message, result) and written <= result.at and at < result.at + result.size

  size = message[at..].common_prefix(message[earlier..]).size
  back = message[written..at].common_suffix(message[..earlier]).size
  Match { at: at - back, size: size + back, source: :distance(at - earlier) }
}

// Returns how many fewer bits a copy takes than its bytes would as leftovers.
inline fn saving(book: Codebook, message: [u8], one: Match) -> Int {
  words = book.code(:leftover).words
  message[one.at..one.at + one.size].sum(byte => Int(words[byte].length)) - copy_cost(book, one)
}
