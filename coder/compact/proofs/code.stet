// What's true of a code while it's being built, and why the lengths that training picks make one.

part of code

// Whether this symbol gets its word before the symbol `next` is given one of this length.
spec fn is_placed(word: Word, symbol: Int, length: Int, next: Int) -> Bool {
  word.length < length or (word.length == length and symbol < next)
}

// Whether each slot has just the placed word that it starts with, or else is free.
spec fn has_placed(words: [Word], slots: [Entry], length: Int, next: Int) -> Bool {
  words.size == symbol_count
    and (every symbol, word in words {
      if is_placed(word, symbol, length, next) { word.bits < 1 << Int(word.length) }
    })
    and (every slot, entry in slots {
      entry.length == 0
        or (entry.length == words[entry.symbol].length
          and is_placed(words[entry.symbol], entry.symbol, length, next)
          and starts_with(slot, words[entry.symbol]))
    })
    and every slot, entry in slots {
      every symbol, word in words {
        if is_placed(word, symbol, length, next) and starts_with(slot, word) {
          entry.length != 0 and entry.symbol == symbol
        }
      }
    }
}

spec fn free_count(slots: [Entry]) -> Int { slots.count(entry => entry.length == 0) }

// How many slots the words of at least this length need.
spec fn need_from(lengths: [Length], least: Int) -> Int {
  lengths.sum(length => if length >= least { need(length) } else { 0 })
}

proof fn need_splits(lengths: [Length], length: Length) {
  claim need_from(lengths, length)
    == lengths.count(each => each == length) * need(length) + need_from(lengths, length + 1)
  claim need_from(lengths, length + 1) >= 0

  if lengths.size > 0 { need_splits(lengths[..lengths.size - 1], length) }
}

proof fn need_at_the_ends(lengths: [Length]) {
  claim need_from(lengths, 1) == lengths.sum(length => need(length))
  claim need_from(lengths, max_length + 1) == 0
}

proof fn doubling_keeps_words(words: [Word], slots: [Entry], length: Length) {
  require slots.size == 1 << (length - 1), has_placed(words, slots, length - 1, symbol_count)

  claim has_placed(words, slots + slots, length, 0)
}

proof fn whole_slot_is_word(word: Word) {
  claim every slot in 0..1 << word.length { starts_with(slot, word) == (slot == word.bits) }
}

// The longest word needs the fewest slots, and each other needs a multiple of that.
proof fn needs_are_multiples(lengths: [Length], longest: Length) {
  require every length in lengths { length <= longest }

  claim lengths.sum(length => need(length)) % need(longest) == 0

  if lengths.size > 0 { needs_are_multiples(lengths[..lengths.size - 1], longest) }
}

// So do the spare slots, and if there are any then the longest word can be shortened.
proof fn nothing_is_spare(lengths: [Length], spare: Int) {
  require lengths.size == symbol_count, lengths.sum(length => need(length)) + spare == slot_count
  require 0 <= spare, every length in lengths { need(length) > spare }

  claim spare == 0

  if lengths.max() is some(longest) { needs_are_multiples(lengths, longest) }
}
