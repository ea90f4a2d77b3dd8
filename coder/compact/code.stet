// A prefix code, which gives each of 256 symbols a word of 1 to 12 bits. No word is the start of
// another, and any 12 bits start with a word, so every symbol can be written and any bits can be
// read.

part proofs/code

pub const symbol_count = 256
pub const max_length = 12

// There's a slot for each value of the next `max_length` bits.
pub const slot_count = 1 << max_length

pub type Length = u8 where 1 <= it <= max_length

// Its lowest bit is written first.
pub data Word { bits: u16, length: Length }

// The word that a slot starts with. While a code is being built, a free slot has the length 0.
pub data Entry { symbol: u8, length: u8 }

pub type Code { pub readonly words: List<Word>, pub readonly slots: List<Entry> }
  where words.size == symbol_count and slots.size == slot_count
  claim is_table(@words, @slots)
  claim every word in @words { word.bits < 1 << Int(word.length) }

// Whether each slot has a word that it starts with, and starts with no other.
pub spec fn is_table(words: [Word], slots: [Entry]) -> Bool {
  opaque
  words.size == symbol_count and every slot, entry in slots {
    entry.length == words[entry.symbol].length
      and every symbol, word in words { starts_with(slot, word) == (entry.symbol == symbol) }
  }
}

pub spec fn starts_with(slot: Int, word: Word) -> Bool {
  opaque
  slot % (1 << word.length) == word.bits
}

// Whether words of these lengths fill the slots exactly.
pub spec fn is_complete(lengths: [Length]) -> Bool {
  lengths.size == symbol_count and lengths.sum(length => need(length)) == slot_count
}

spec fn need(length: Length) -> Int { 1 << (max_length - length) }

// How many of the slots start with a word of this length.
pub fn share(length: Length) -> Int {
  claim result == need(length)

  slot_count >> length
}

// Returns none unless words of these lengths fill the slots exactly. Shorter words are chosen
// first, in the order of their symbols, and each is the lowest number that's still free.
pub fn Code.new(lengths: [Length]) -> Code? {
  require lengths.size == symbol_count

  claim never panics
  claim terminates
  claim if is_complete(lengths) { result is not none }

  var words = lengths.map(length => Word { bits: 0, length })
  var slots: List<Entry> = [Entry { symbol: 0, length: 0 }]
  proof need_at_the_ends(lengths)
  for length in 1..max_length + 1 {
    invariant slots.size == 1 << (length - 1) and has_placed(words, slots, length - 1, symbol_count)
    invariant every symbol, word in words { word.length == lengths[symbol] }
    invariant if is_complete(lengths) {
      free_count(slots) * (1 << (max_length + 1 - length)) == need_from(lengths, length)
    }

    proof need_splits(lengths, u8(length))
    proof doubling_keeps_words(words, slots, u8(length))

    // With one more bit, each word so far starts twice as many slots.
    slots.append(copy slots)
    if not place_words(lengths, u8(length), edit words, edit slots) { return none }
  }

  if slots.any(entry => entry.length == 0) { return none }
  Code { words, slots }
}

// Gives a free slot to each word of this length. Returns false if there are too few.
fn place_words(lengths: [Length], length: Length, edit words: [Word], edit slots: [Entry]) -> Bool {
  proved require slots.size == 1 << length and has_placed(words, slots, length, 0)
  proved require lengths.size == symbol_count
  proved require every symbol, word in words { word.length == lengths[symbol] }

  spec left = free_count(old slots) - lengths.count(each => each == length)
  claim never panics
  claim terminates
  claim result == (left >= 0)
  claim if result {
    has_placed(words, slots, length, symbol_count) and free_count(slots) == left
  }

  claim every symbol, word in words { word.length == lengths[symbol] }

  var slot = 0
  for symbol in 0..symbol_count {
    // A free slot starts with no word, so giving it to a new one keeps the words apart.
    invariant has_placed(words, slots, length, symbol)
    invariant 0 <= slot <= slots.size and every at in 0..slot { slots[at].length != 0 }
    invariant free_count(slots)
      == free_count(old slots) - lengths[..symbol].count(each => each == length)

    if lengths[symbol] != length { continue }
    while slot < slots.size and slots[slot].length != 0 { slot += 1 }
    if slot == slots.size { return false }
    words[symbol].bits = u16(slot)
    slots[slot] = Entry { symbol: u8(symbol), length }
    proof whole_slot_is_word(words[symbol])
  }

  true
}

// Returns the lengths for a code in which heavier symbols have shorter words. Every word starts at
// the longest, and the one that saves the most for each slot that it takes is shortened by a bit,
// until no slot is spare.
pub fn lengths_for(weights: [F64]) -> List<Length> {
  require weights.size == symbol_count

  claim never panics
  claim terminates
  claim is_complete(result)

  var lengths = List<Length>.filled(symbol_count, max_length), spare = slot_count - symbol_count
  while best_to_shorten(weights, lengths, spare) is some(symbol) {
    invariant lengths.sum(length => need(length)) + spare == slot_count
    decreases spare

    spare -= share(lengths[symbol])
    lengths[symbol] -= 1
  }

  proof nothing_is_spare(lengths, spare)

  lengths
}

fn best_to_shorten(weights: [F64], lengths: [Length], spare: Int) -> Size? {
  require weights.size == lengths.size

  claim match result {
    some(symbol) => symbol < lengths.size and need(lengths[symbol]) <= spare
    none => every length in lengths { need(length) > spare }
  }

  var best: Size? = none, best_saving = 0.0
  for symbol, length in lengths {
    if share(length) > spare { continue }
    saving = weights[symbol] / F64(share(length))
    if best is none or saving > best_saving { (best, best_saving) = (symbol, saving) }
  }

  best
}
