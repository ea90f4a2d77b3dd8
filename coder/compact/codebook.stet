// The six codes that a compact message is written in.

import ./code { Code, Length, symbol_count }

// Each field of a message has a code of its own. Those that usually gain the most from being
// learned come first, since a small budget only has room for the first few.
pub type Field = leftover | copy_size | leftover_count | source | message_size | distance

pub const field_count = 6

// The lengths of the words in each field's code, for a dictionary that hasn't learned that one.
const default_lengths: List<Length> = List.filled_by(field_count * symbol_count, at => {
  default_length(Field.all[at / symbol_count], at % symbol_count)
})

table default_length(field: Field, symbol: Int) -> Length {
  :leftover                     | _         => 8
  :copy_size or :leftover_count | 0..=15    => 5
  :copy_size or :leftover_count | 16..=39   => 6
  :copy_size or :leftover_count | 40..=55   => 8
  :copy_size or :leftover_count | 56..=63   => 9
  :copy_size or :leftover_count | _         => 12
  _                             | 0..=119   => 7
  _                             | 120..=239 => 11
  _                             | _         => 12
}

pub type Codebook { pub readonly codes: List<Code> } where codes.size == field_count

// Whether these are the lengths of the first few fields' codes.
pub spec fn are_codes(learned: [Length]) -> Bool {
  learned.size % symbol_count == 0
    and learned.size <= field_count * symbol_count
    and every index in 0..learned.size / symbol_count { is_code_at(learned, index) }
}

pub spec fn is_code_at(lengths: [Length], index: Int) -> Bool {
  0 <= index
    and (index + 1) * symbol_count <= lengths.size
    and code.is_complete(lengths[index * symbol_count..(index + 1) * symbol_count])
}

// The build works this out, for the proof that the defaults are never refused.
const defaults_are_codes: Bool = has_every_code(default_lengths)

fn has_every_code(lengths: [Length]) -> Bool {
  claim if result {
    are_codes(lengths) and lengths.size == field_count * symbol_count
  }

  if lengths.size != field_count * symbol_count { return false }
  for index in 0..field_count {
    invariant every earlier in 0..index { is_code_at(lengths, earlier) }

    one = lengths[index * symbol_count..(index + 1) * symbol_count]
    if one.sum(length => code.share(length)) != code.slot_count { return false }
  }

  true
}

// `learned` has the lengths for the first few fields, one code after another. Returns none if they
// aren't all those of a code.
pub fn Codebook.new(learned: [Length]) -> Codebook? {
  require learned.size <= field_count * symbol_count

  claim never panics
  claim terminates
  claim if are_codes(learned) { result is not none }

  prove defaults_are_codes
  prove are_codes(default_lengths)
  lengths = learned + default_lengths[learned.size..]
  var codes = List<Code>()
  for index in 0..field_count {
    prove if are_codes(learned) {
      is_code_at(if index < learned.size / symbol_count { learned } else { default_lengths }, index)
    }

    codes.push(try Code.new(lengths[index * symbol_count..(index + 1) * symbol_count]))
  }

  Codebook { codes }
}

// Returns the same lengths, but with the default ones for the code at this index.
pub fn with_default(learned: [Length], index: Size) -> List<Length> {
  proved require are_codes(learned) and index < learned.size / symbol_count

  claim never panics
  claim result.size == learned.size and are_codes(result)

  prove is_code_at(default_lengths, index)
  (from, to) = (index * symbol_count, (index + 1) * symbol_count)
  learned[..from] + default_lengths[from..to] + learned[to..]
}

pub inline fn Codebook.code(self, field: Field) -> read Code { @codes[Int(field)] }
