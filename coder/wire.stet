// Writes and reads the encoded form of a message, which is a series of steps. Each step adds some
// leftover bytes to the message, and then a copy from the dictionary:
//
//   1 byte     the leftover code in the low 3 bits, and the copy code in the high 5
//   varint     only if the leftover code is 7: a number to add to it
//   leftovers  as many bytes as the leftover code says
//   varint     only if the copy code is 31: a number to add to it
//   address    where the copy starts in the dictionary. See Addressing
//
// A copy is 3 bytes longer than its code. The last step has the copy code 0, and ends after its
// leftovers, so no encoded message is the start of another. A varint is unsigned LEB128.

part batch, format, proofs/reading, proofs/writing

import leb128

pub const min_copy = 4

const leftover_bits = 3
const long_leftovers = 7
const long_copy = 31
const copy_bias = min_copy - 1

// A range of the dictionary's bytes.
pub data Span { start: Size, size: Size }

pub type DecodeError = truncated | bad_count | outside_dictionary | trailing_bytes | over_limit

pub DecodeError is Shown {
  fn text(self) -> Text {
    match self {
      :truncated => "the encoded message is incomplete"
      :bad_count => "the encoded message has an impossibly large count"
      :outside_dictionary => "the encoded message copies from outside this dictionary"
      :trailing_bytes => "there's more data after the encoded message"
      :over_limit => "the message is longer than max_bytes"
    }
  }
}

// How a dictionary's positions are written. One below `near` is just a prefix, lowest byte first.
// Each larger prefix stands for a page of 256 positions, and one more byte chooses among them.
//
// With a single width, one byte past 64 KiB would make every copy longer. This way `near` falls
// gradually as a dictionary grows, and the best stretches, which come first, stay the cheapest.
pub type Addressing { prefix_size: PrefixSize, near: u32 }

type PrefixSize = Int where 0 <= it <= 3

// A dictionary of 64 KiB, or a little less, has no near addresses.
const two_bytes = Addressing { prefix_size: 1, near: 0 }

pub fn Addressing.new(dictionary_size: u32) -> Addressing {
  claim result == addressing_for(dictionary_size)

  prefix_size = match dictionary_size {
    0..=0x100 => 0
    0x101..=0x1_0000 => 1
    0x1_0001..=0x100_0000 => 2
    else => 3
  }

  // Each prefix that's a whole address, and not a page, gives up 255 of the spare positions.
  spare = (256 << (8 * prefix_size)) - Int(dictionary_size)
  Addressing { prefix_size, near: u32(spare / 255) }
}

fn Addressing.size_of(self, start: Size) -> Size { @prefix_size + Int(start >= @near) }

inline fn Addressing.put(self, edit output: List<u8>, start: Size) {
  claim output == old output + address_bytes(start, self)

  var bytes = [u8(0); 4]
  size = @store(edit bytes, start)
  output.extend(bytes[..size])
}

// Writes an address over the first of these bytes, and returns its size.
inline fn Addressing.store(self, edit bytes: [u8], start: Size) -> Size {
  require bytes.size >= 4

  claim result == @size_of(start) and bytes[..result] == address_bytes(start, self)

  // This is the prefix, and below it the byte that chooses within a page.
  both = min(start * 256, start + 255 * Int(@near))
  bytes.store_le32(0, u32(both >> 8))
  bytes[@prefix_size] = u8(both % 256)
  @size_of(start)
}

// Returns the address that these bytes start with, and its size, which the caller has to check.
inline fn Addressing.peek(self, bytes: [u8]) -> (Size, Size) {
  claim result.0 == address_in(bytes, self).value and result.1 == address_in(bytes, self).size

  if self == two_bytes and bytes.be16(0) is some(start) { return (start, 2) }
  word = bytes.le32(0) else u32.wrap(bytes.load_le64_padded())
  prefix = Int(word & ((u32(1) << (8 * @prefix_size)) - 1))
  in_page = Int(u8.wrap(word >> (8 * @prefix_size)))

  // This is 1 for a page, and otherwise 0. A comparison would become a branch that's hard to
  // predict.
  is_far = Int(u64.wrap(@near - prefix - 1) >> 63)
  (prefix + is_far * (255 * (prefix - @near) + in_page), @prefix_size + is_far)
}

// Returns how many bytes a step with a copy takes, apart from the leftovers themselves.
pub fn step_cost(leftover_count: Size, span: Span, addressing: Addressing) -> Int {
  claim result
    == 1
      + excess_bytes(leftover_count, 7).size
      + excess_bytes(span.size - 3, 31).size
      + address_bytes(span.start, addressing).size

  1
    + varint_size(leftover_count - long_leftovers)
    + varint_size(span.size - copy_bias - long_copy)
    + addressing.size_of(span.start)
}

// A negative excess means that the code fits in its bits, and has no varint.
fn varint_size(excess: Int) -> Int {
  proved require excess <= 1 << 56

  claim result == excess_bytes(excess, 0).size

  if excess < 0x80 { Int(excess >= 0) } else { (u64(excess).bit_width() + 6) / 7 }
}

pub inline fn put_step(edit output: List<u8>, leftovers: [u8], span: Span, addressing: Addressing) {
  require span.size >= min_copy

  claim output == old output + step_bytes(leftovers, span, addressing)

  copy_code = span.size - copy_bias
  put_leftovers(edit output, leftovers, min(copy_code, long_copy))
  if copy_code >= long_copy { leb128.put(edit output, u64(copy_code - long_copy)) }
  addressing.put(edit output, span.start)
}

pub fn put_last_step(edit output: List<u8>, leftovers: [u8]) {
  claim output == old output + leftover_bytes(leftovers, 0)

  put_leftovers(edit output, leftovers, 0)
}

inline fn put_leftovers(edit output: List<u8>, leftovers: [u8], copy_code: Int) {
  require 0 <= copy_code <= long_copy

  claim output == old output + leftover_bytes(leftovers, copy_code)

  output.push(u8((copy_code << leftover_bits) + min(leftovers.size, long_leftovers)))
  if leftovers.size >= long_leftovers {
    leb128.put(edit output, u64(leftovers.size - long_leftovers))
  }

  output.extend(leftovers)
}

// Steps that wait on the stack, so that the output usually grows just once, and each step can be
// written in fixed sizes and with no branch.
pub type Pending {
  pub readonly addressing: Addressing,
  bytes: [u8; pending_size + step_room],
  size: Int where 0 <= it <= pending_size + step_room,
}

const pending_size = 256
const few_leftovers = 32
const step_room = few_leftovers + 8

// All that has been written so far.
pub spec fn Pending.after(self, output: [u8]) -> List<u8> { output + @bytes[..@size] }

pub inline fn Pending.new(addressing: Addressing) -> Pending {
  claim result.addressing == addressing and result.after([]) == []

  Pending { addressing, bytes: [0; pending_size + step_room], size: 0 }
}

// Adds a step whose leftovers are the first `count` bytes of source, if it's a small one that pays
// for itself and there's room. Otherwise returns false.
pub inline fn Pending.try_add(edit self, source: [u8], count: Size, span: Span) -> Bool {
  require span.size >= min_copy

  claim @addressing == old @addressing
  claim if result {
    spec added = step_bytes(source[..count], span, @addressing)
    count <= source.size
      and @after([]) == (old self).after([]) + added
      and added.size <= count + span.size
  } else {
    @after([]) == (old self).after([])
  }

  copy_code = span.size - copy_bias
  if count > few_leftovers or source.size < few_leftovers { return false }
  if copy_code - long_copy >= 0x80 or @size > pending_size { return false }

  // Each varint is written whether or not it's needed, and what follows may overwrite it.
  edit step = @bytes[@size..@size + step_room]
  step[0] = u8((min(copy_code, long_copy) << leftover_bits) + min(count, long_leftovers))
  step[1] = u8.wrap(count - long_leftovers)
  var cost = 1 + Int(count >= long_leftovers)
  step[cost..cost + few_leftovers].copy_from(source[..few_leftovers])
  step[count + cost] = u8.wrap(copy_code - long_copy)
  cost += Int(copy_code >= long_copy)
  cost += @addressing.store(edit step[count + cost..], span.start)
  if span.size < cost { return false }
  @size += count + cost
  true
}

// Adds any step.
pub fn Pending.add(edit self, source: [u8], count: Size, span: Span, edit output: List<u8>) {
  proved require span.size >= min_copy and count <= source.size

  claim @addressing == old @addressing
  claim @after(output)
    == (old self).after(old output) + step_bytes(source[..count], span, @addressing)

  if @try_add(source, count, span) { return }
  output.extend(@bytes[..@size])
  @size = 0
  put_step(edit output, source[..count], span, @addressing)
}

// Adds the last step, and appends all that's pending to output.
pub inline fn Pending.finish(edit self, leftovers: [u8], edit output: List<u8>) {
  claim output == (old self).after(old output) + leftover_bytes(leftovers, 0)

  if leftovers.size < long_leftovers and @size <= pending_size {
    @bytes[@size] = u8(leftovers.size)
    @bytes[@size + 1..@size + 1 + leftovers.size].copy_from(leftovers)
    output.extend(@bytes[..@size + 1 + leftovers.size])
  } else {
    output.reserve(@size + 1 + varint_size(leftovers.size - long_leftovers) + leftovers.size)
    output.extend(@bytes[..@size])
    put_last_step(edit output, leftovers)
  }
}

// Appends the message to output. If it fails, a part of the message may have been appended.
pub simd fn decode(dictionary: [u8], encoded: [u8], edit output: List<u8>, max_bytes: Size)
    fails DecodeError {
  require dictionary.size < 1 << 32

  claim never panics
  claim terminates
  claim old output.size <= output.size <= old output.size + max_bytes
  claim output[..old output.size] == old output

  spec whole = reading(dictionary, encoded)
  claim if succeeds {
    whole.refusal(max_bytes) is none and output == old output + whole.message
  }

  claim if fails problem { whole.refusal(max_bytes) == problem }

  addressing = Addressing.new(u32(dictionary.size))
  var at = 0, room = max_bytes
  loop {
    decreases encoded.size - at
    invariant 0 <= at <= encoded.size and room == max_bytes - (output.size - old output.size)
    invariant whole.problem == reading(dictionary, encoded[at..]).problem
    invariant old output + whole.message == output + reading(dictionary, encoded[at..]).message

    // The first call gets a copy of the loop in which an address's size is a constant.
    var bytes = [u8(0); batch_room]
    batch = if addressing == two_bytes {
      read_batch(dictionary, two_bytes, encoded[at..], edit bytes, room)
    } else {
      read_batch(dictionary, addressing, encoded[at..], edit bytes, room)
    }

    output.extend(bytes[..batch.written])
    at += batch.consumed
    room -= batch.written
    if batch.has_last_step { break }

    // This is the step that the batch stopped at, which may be of any size, or damaged.
    codes = Int(encoded.get(at) else fail :truncated)
    at += 1

    leftover_count = read_count(encoded, edit at, codes & long_leftovers, long_leftovers)
    if leftover_count > encoded.size - at { fail :truncated }
    if leftover_count > room { fail :over_limit }
    output.extend(encoded[at..at + leftover_count])
    at += leftover_count
    room -= leftover_count

    copy_code = codes >> leftover_bits
    if copy_code == 0 { break }
    size = read_count(encoded, edit at, copy_code, long_copy) + copy_bias
    (start, address_size) = addressing.peek(encoded[at..])
    at += address_size
    if at > encoded.size { fail :truncated }
    if size > dictionary.size - start { fail :outside_dictionary }
    if size > room { fail :over_limit }
    output.extend(dictionary[start..start + size])
    room -= size
  }

  if at < encoded.size { fail :trailing_bytes }
}

// Whether the first step says that it has more leftovers than this, even if they aren't all there.
pub inline fn states_more_than(encoded: [u8], limit: Size) -> Bool {
  claim never panics
  claim result == (stated_leftovers(encoded) is some(count) and count > limit)

  code = Int(encoded.first() else return false) & long_leftovers
  if code < long_leftovers { return code > limit }
  var at = 1
  leb128.read(encoded, edit at) is some(excess) and i128(excess) + code > limit
}

// Returns a code plus its varint, if it has one.
inline fn read_count(encoded: [u8], edit at: Int, code: Size, long: Size) -> Size
    fails DecodeError {
  proved require 0 <= at <= encoded.size

  spec field = count_in(encoded[old at..], code, long)
  claim if succeeds {
    field.problem is none and result == field.value and at == old at + field.size
  }

  claim if fails problem { field.problem == problem }

  if code < long { return code }
  is_near_end = encoded.size - at < leb128.max_size
  excess = leb128.read(encoded, edit at) else fail if is_near_end { :truncated } else { :bad_count }
  Size.of(i128(excess) + code) else fail :bad_count
}
