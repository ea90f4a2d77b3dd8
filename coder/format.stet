// What any bytes mean as an encoded message, read one field at a time. The decoder is proved to
// follow this. It's never compiled, and shares no helper with the decoder.

part of wire

// `message` is all that can be read before the problem, if there is one.
pub spec data Reading { message: List<u8>, problem: DecodeError? }

// Why a decoder that may write `max_bytes` refuses these bytes, if it does.
pub spec fn Reading.refusal(self, max_bytes: Int) -> DecodeError? {
  if @message.size > max_bytes { :over_limit } else { @problem }
}

pub spec fn reading(dictionary: [u8], encoded: [u8]) -> Reading {
  decreases encoded.size

  step = first_step(dictionary.size, encoded)
  message = added_by(step, dictionary, encoded)
  if step.problem is not none { return Reading { message, problem: step.problem } }
  if step.copied == 0 {
    return Reading {
      message,
      problem: if step.size < encoded.size { :trailing_bytes } else { none },
    }
  }

  rest = reading(dictionary, encoded[step.size..])
  Reading { message: message + rest.message, problem: rest.problem }
}

// How many leftovers the first step says it has, if enough of it is there to say. That may be more
// than any message could have.
pub spec fn stated_leftovers(encoded: [u8]) -> Int? {
  if encoded.size == 0 { return none }
  code = Int(encoded[0]) % 8
  if code < 7 { return code }
  if leb128.end(encoded[1..], 0) == 0 { none } else { 7 + Int(leb128.first(encoded[1..])) }
}

// A step takes `size` bytes. It adds the `count` leftovers that are at `from`, and then the
// `copied` bytes of the dictionary that are at `start`. Only the last step copies nothing.
spec data Step {
  size: Int = 0,
  from: Int = 0,
  count: Int = 0,
  start: Int = 0,
  copied: Int = 0,
  problem: DecodeError? = none,
}

spec fn added_by(step: Step, dictionary: [u8], encoded: [u8]) -> List<u8> {
  require 0 <= step.from <= step.from + step.count <= encoded.size
  require 0 <= step.start <= step.start + step.copied <= dictionary.size

  encoded[step.from..step.from + step.count] + dictionary[step.start..step.start + step.copied]
}

spec fn first_step(dictionary_size: Int, encoded: [u8]) -> Step {
  opaque

  require 0 <= dictionary_size

  claim 0 <= result.from <= result.from + result.count <= encoded.size
  claim 0 <= result.start <= result.start + result.copied <= dictionary_size
  claim if result.problem is none { 1 <= result.size <= encoded.size }

  if encoded.size == 0 { return Step { problem: :truncated } }
  (leftover_code, copy_code) = (Int(encoded[0]) % 8, Int(encoded[0]) / 8)
  count = count_in(encoded[1..], leftover_code, 7)
  if count.problem is not none { return Step { problem: count.problem } }
  from = 1 + count.size
  at = from + count.value
  if at > encoded.size { return Step { problem: :truncated } }
  leftovers = Step { size: at, from, count: count.value }
  if copy_code == 0 { return leftovers }

  copied = count_in(encoded[at..], copy_code, 31)
  if copied.problem is not none { return Step { ..leftovers, problem: copied.problem } }
  address = address_in(encoded[at + copied.size..], addressing_for(dictionary_size))
  size = at + copied.size + address.size
  if size > encoded.size { return Step { ..leftovers, problem: :truncated } }
  if address.value + copied.value + 3 > dictionary_size {
    return Step { ..leftovers, problem: :outside_dictionary }
  }

  Step { ..leftovers, size, start: address.value, copied: copied.value + 3 }
}

// A number, and how many bytes it takes.
spec data Field { value: Int = 0, size: Int = 0, problem: DecodeError? = none }

// A code, plus the varint at the start of these bytes if the code is the long one.
spec fn count_in(bytes: [u8], code: Int, long: Int) -> Field {
  require 0 <= code

  claim 0 <= result.value and 0 <= result.size <= bytes.size

  if code < long { return Field { value: code } }
  size = leb128.end(bytes, 0)
  if size == 0 {
    return Field { problem: if bytes.size < 10 { :truncated } else { :bad_count } }
  }

  value = code + Int(leb128.first(bytes))
  if value > 1 << 56 { Field { problem: :bad_count } } else { Field { value, size } }
}

// The address at the start of these bytes. If it's cut short, its size is more than they have.
spec fn address_in(bytes: [u8], addressing: Addressing) -> Field {
  claim 0 <= result.value and 0 <= result.size <= 4

  (size, near) = (Int(addressing.prefix_size), Int(addressing.near))
  prefix = (if size > 0 { byte_at(bytes, 0) } else { 0 })
    + (if size > 1 { 0x100 * byte_at(bytes, 1) } else { 0 })
    + (if size > 2 { 0x1_0000 * byte_at(bytes, 2) } else { 0 })
  if prefix < near { return Field { value: prefix, size } }
  Field { value: near + 256 * (prefix - near) + byte_at(bytes, size), size: size + 1 }
}

spec fn byte_at(bytes: [u8], at: Int) -> Int {
  if 0 <= at < bytes.size { Int(bytes[at]) } else { 0 }
}

// The shortest prefix that reaches every position, and as many near addresses as that leaves.
pub spec fn addressing_for(size: Int) -> Addressing {
  require 0 <= size

  if size <= 0x100 {
    return Addressing { prefix_size: 0, near: u32((0x100 - size) / 255) }
  }

  if size <= 0x1_0000 {
    return Addressing { prefix_size: 1, near: u32((0x1_0000 - size) / 255) }
  }

  if size <= 0x100_0000 {
    return Addressing { prefix_size: 2, near: u32((0x100_0000 - size) / 255) }
  }

  Addressing { prefix_size: 3, near: u32(max(0x1_0000_0000 - size, 0) / 255) }
}

// ## Writing

pub spec fn step_bytes(leftovers: [u8], span: Span, addressing: Addressing) -> List<u8> {
  require span.size >= 4

  leftover_bytes(leftovers, min(span.size - 3, 31))
    + excess_bytes(span.size - 3, 31)
    + address_bytes(span.start, addressing)
}

// How a step begins. With the copy code 0, it's the whole of a last step.
pub spec fn leftover_bytes(leftovers: [u8], copy_code: Int) -> List<u8> {
  require 0 <= copy_code <= 31

  [u8(8 * copy_code + min(leftovers.size, 7))] + excess_bytes(leftovers.size, 7) + leftovers
}

spec fn excess_bytes(count: Int, long: Int) -> List<u8> {
  if count < long { [] } else { leb128.encoding(count - long) }
}

spec fn address_bytes(start: Int, addressing: Addressing) -> List<u8> {
  require 0 <= start

  far = start - addressing.near
  prefix = if far < 0 { start } else { addressing.near + far / 256 }
  bytes = [u8(prefix % 256), u8(prefix / 0x100 % 256), u8(prefix / 0x1_0000 % 256)]
  bytes[..addressing.prefix_size] + if far < 0 { [] } else { [u8(far % 256)] }
}
