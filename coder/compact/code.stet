// A prefix code, which gives each of 256 symbols a word of 1 to 12 bits. No word is the start of
// another, and any 12 bits start with a word, so every symbol can be written and any bits can be
// read.

pub const symbol_count = 256
pub const max_length = 12

// There's a slot for each value of the next `max_length` bits.
pub const slot_count = 1 << max_length

pub type Length = u8 where 1 <= it <= max_length

// Its lowest bit is written first.
pub data Word { bits: u16, length: Length }

// The word that a slot starts with. While a code is being built, a free slot has the length 0.
pub data Entry { symbol: u8, length: u8 }

pub type Code { pub readonly words: List<Word>, pub readonly slots: List<Entry> }
  where words.size == symbol_count and slots.size == slot_count

// How many of the slots start with a word of this length.
fn share(length: Length) -> Int { slot_count >> length }

// Returns none unless words of these lengths fill the slots exactly. Shorter words are chosen
// first, in the order of their symbols, and each is the lowest number that's still free.
pub fn Code.new(lengths: [Length]) -> Code? {
  require lengths.size == symbol_count

  var words = lengths.map(length => Word { bits: 0, length })
  var slots: List<Entry> = [Entry { symbol: 0, length: 0 }]
  for length in 1..max_length + 1 {
    // With one more bit, each word so far starts twice as many slots.
    slots.append(copy slots)
    if not place_words(length, edit words, edit slots) { return none }
  }

  if slots.any(entry => entry.length == 0) { return none }
  Code { words, slots }
}

// Gives a free slot to each word of this length. Returns false if there are too few.
fn place_words(length: Int, edit words: [Word], edit slots: [Entry]) -> Bool {
  var slot = 0
  for symbol in 0..symbol_count {
    if words[symbol].length != length { continue }
    while slot < slots.size and slots[slot].length != 0 { slot += 1 }
    if slot == slots.size { return false }
    words[symbol].bits = u16(slot)
    slots[slot] = Entry { symbol: u8(symbol), length: u8(length) }
  }

  true
}

// Returns the lengths for a code in which heavier symbols have shorter words. Every word starts at
// the longest, and the one that saves the most for each slot that it takes is shortened by a bit,
// until no slot is spare.
pub fn lengths_for(weights: [F64]) -> List<Length> {
  require weights.size == symbol_count

  var lengths = List<Length>.filled(symbol_count, max_length), spare = slot_count - symbol_count
  while best_to_shorten(weights, lengths, spare) is some(symbol) {
    spare -= share(lengths[symbol])
    lengths[symbol] -= 1
  }

  lengths
}

fn best_to_shorten(weights: [F64], lengths: [Length], spare: Int) -> Size? {
  var best: Size? = none, best_saving = 0.0
  for symbol, length in lengths {
    if share(length) > spare { continue }
    saving = weights[symbol] / F64(share(length))
    if best is none or saving > best_saving { (best, best_saving) = (symbol, saving) }
  }

  best
}
