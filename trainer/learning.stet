// Learns a compact dictionary's codes, by counting the symbols that the samples are written with.

import ../coder/compact/code { Length, symbol_count }
import ../coder/compact/codebook { Codebook, Field, are_codes, field_count }
import ../coder/compact/fields { Number, symbol_of }
import ../coder/compact/header
import ../coder/compact/matcher
import ../coder/compact/packing { Match }
import ../coder/dictionary { Dictionary }
import ../coder/wire { min_copy }

// The codes decide which copies pay, and the copies decide the codes, so each round starts from the
// codes of the one before.
const rounds = 2

const assumed_leftovers = 32.0

// `saved` is the header that goes before the stretches.
pub data Learned { saved: List<u8>, has_codes: Bool }

// Learns as many codes as fit in a header of at most `room` bytes.
pub fn learn(samples: [[u8]], stretches: Dictionary, room: Size) -> Learned {
  proved require every sample in samples { sample.size < 1 << 32 }

  claim never panics
  claim terminates
  claim result.saved.size <= room and (result.saved.size == 0) == (room == 0)
  claim result.has_codes == (result.saved.size > header.size_without_codes)
  claim any whole: header.Header {
    header.starts_with(result.saved, whole)
      and whole.size == result.saved.size
      and are_codes(whole.learned)
  }

  prove header.starts_with([], header.Header { learned: [], size: 0 })
  if room == 0 { return Learned { saved: [], has_codes: false } }

  var learned = List<Length>()
  for _ in 0..rounds {
    // Each round ends with codes that load and fit.
    invariant are_codes_within(learned, room)

    book = Codebook.new(learned) else panic("the learned lengths aren't those of a code")
    var counts = Counts.new(stretches.bytes)
    for sample in samples {
      counts.add_message(stretches.bytes, sample, matcher.find_matches(book, stretches, sample))
    }

    learned = counts.with_defaults(counts.lengths_within(room), room)
  }

  Learned { saved: header.write(learned), has_codes: not learned.is_empty() }
}

// Whether these are the lengths of the first few codes, and a header of `room` bytes holds them.
spec fn are_codes_within(learned: [Length], room: Size) -> Bool {
  are_codes(learned) and (learned.size == 0 or header.write(learned).size <= room)
}

// How often each field has each symbol.
type Counts { weights: [[F64; symbol_count]; field_count] }

// Samples that the stretches quote whole have no leftovers, though new messages will. So the counts
// start with a few leftovers' worth of the stretches' own bytes.
fn Counts.new(stretches: [u8]) -> Counts {
  var counts = Counts { weights: [[0.0; symbol_count]; field_count] }
  for byte in stretches {
    counts.add_symbol(:leftover, byte, assumed_leftovers / F64(stretches.size))
  }

  counts
}

// Counts the fields that packing.pack would write.
fn Counts.add_message(edit self, stretches: [u8], message: [u8], matches: [Match]) {
  proved require max(message.size, stretches.size) < 1 << 32
  proved require packing.are_matches(stretches, message, matches)

  claim never panics

  @add_number(:message_size, message.size)
  var written: Size = 0
  for index, one in matches {
    invariant written == packing.end_of(matches, index) and written <= message.size

    @add_leftovers(message[written..one.at])
    @add_number(:copy_size, one.size - min_copy)
    match one.source {
      :start(start) => @add_number(:source, start + 1)
      :distance(distance) => {
        @add_number(:source, 0)
        @add_number(:distance, distance - 1)
      }
    }

    written = one.at + one.size
  }

  if written < message.size { @add_leftovers(message[written..]) }
}

fn Counts.add_leftovers(edit self, leftovers: [u8]) {
  @add_number(:leftover_count, leftovers.size)
  for byte in leftovers { @add_symbol(:leftover, byte) }
}

fn Counts.add_number(edit self, field: Field, number: Number) {
  @add_symbol(field, symbol_of(number))
}

fn Counts.add_symbol(edit self, field: Field, symbol: u8, weight: F64 = 1.0) {
  @weights[Int(field)][symbol] += weight
}

fn Counts.is_used(self, field: Field) -> Bool { @weights[Int(field)].any(weight => weight > 0.0) }

// Returns the lengths of as many of the first codes as a header of `room` bytes can hold. A header
// can't skip a field, so an unused one before a used one gets the code that's smallest to save.
fn Counts.lengths_within(self, room: Size) -> List<Length> {
  claim never panics
  claim are_codes_within(result, room)

  var learned = List<Length>(), tried = List<Length>()
  for done, field in Field.all {
    invariant tried.size == done * symbol_count and are_codes(tried)

    tried = tried + code.lengths_for(@weights[Int(field)])
    if header.write(tried).size > room { break }
    if @is_used(field) { learned = tried }
  }

  learned
}

// Gives each unused field its default code, which is a better guess, if there's room to save that.
fn Counts.with_defaults(self, fitted: [Length], room: Size) -> List<Length> {
  proved require are_codes_within(fitted, room)

  claim never panics
  claim are_codes_within(result, room)

  var learned = copy fitted
  for field in Field.all[..fitted.size / symbol_count] {
    invariant learned.size == fitted.size and are_codes_within(learned, room)

    if @is_used(field) { continue }
    restored = codebook.with_default(learned, field)
    if header.write(restored).size <= room { learned = restored }
  }

  learned
}
