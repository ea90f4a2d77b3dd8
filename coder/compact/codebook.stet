// The six codes that a compact message is written in.

import ./code { Code, Length, symbol_count }

// Each field of a message has a code of its own. Those that usually gain the most from being
// learned come first, since a small budget only has room for the first few.
pub type Field = leftover | copy_size | leftover_count | source | message_size | distance

pub const field_count = 6

// Returns one field's part of a list that has the lengths of each code in turn.
inline fn lengths_of(lengths: [Length], field: Field) -> edit [Length] {
  lengths.chunk(Int(field), symbol_count)
}

// The lengths of the words in each field's code, for a dictionary that hasn't learned that one.
const default_lengths: List<Length> = Field.all.flat_map(field => {
  List.filled_by(symbol_count, symbol => default_length(field, symbol))
})

table default_length(field: Field, symbol: Int) -> Length {
  :leftover                     | _         => 8
  :copy_size or :leftover_count | 0..=15    => 5
  :copy_size or :leftover_count | 16..=39   => 6
  :copy_size or :leftover_count | 40..=55   => 8
  :copy_size or :leftover_count | 56..=63   => 9
  :copy_size or :leftover_count | _         => 12
  _                             | 0..=119   => 7
  _                             | 120..=239 => 11
  _                             | _         => 12
}

pub type Codebook { pub readonly codes: List<Code> } where codes.size == field_count

// Whether these are the lengths of the first few fields' codes.
pub spec fn are_codes(learned: [Length]) -> Bool {
  learned.size % symbol_count == 0
    and learned.size <= field_count * symbol_count
    and every field: Field {
      if reaches(learned, field) { has_code(learned, field) }
    }
}

// Whether the lengths go as far as this field's.
pub spec fn reaches(lengths: [Length], field: Field) -> Bool {
  (Int(field) + 1) * symbol_count <= lengths.size
}

spec fn has_code(lengths: [Length], field: Field) -> Bool {
  reaches(lengths, field) and code.is_complete(lengths[Int(field) * symbol_count..][..symbol_count])
}

// The build works this out, for the proof that the defaults are never refused.
const defaults_are_codes: Bool = has_every_code(default_lengths)

fn has_every_code(lengths: [Length]) -> Bool {
  claim if result {
    are_codes(lengths) and lengths.size == field_count * symbol_count
  }

  if lengths.size != field_count * symbol_count { return false }
  for done, field in Field.all {
    invariant every earlier: Field {
      if Int(earlier) < done { has_code(lengths, earlier) }
    }

    if lengths_of(lengths, field).sum(length => code.share(length)) != code.slot_count {
      return false
    }
  }

  true
}

// `learned` has the lengths for the first few fields, one code after another. Returns none if they
// aren't all those of a code.
pub fn Codebook.new(learned: [Length]) -> Codebook? {
  require learned.size <= field_count * symbol_count

  claim never panics
  claim terminates
  claim if are_codes(learned) { result is not none }

  prove defaults_are_codes
  prove are_codes(default_lengths)
  lengths = learned + default_lengths[learned.size..]
  var codes = List<Code>()
  for field in Field.all {
    prove if are_codes(learned) {
      has_code(if reaches(learned, field) { learned } else { default_lengths }, field)
    }

    codes.push(try Code.new(lengths_of(lengths, field)))
  }

  Codebook { codes }
}

// Returns the same lengths, but with the default ones for this field.
pub fn with_default(learned: [Length], field: Field) -> List<Length> {
  proved require are_codes(learned) and reaches(learned, field)

  claim never panics
  claim result.size == learned.size and are_codes(result)

  prove are_codes(default_lengths)
  var lengths = copy learned
  lengths_of(edit lengths, field).copy_from(lengths_of(default_lengths, field))
  lengths
}

pub inline fn Codebook.code(self, field: Field) -> read Code { @codes[Int(field)] }
