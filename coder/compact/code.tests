import random

fn uneven_weights(seed: Int) -> List<F64> {
  var rng = random.new(seed)
  (rarity, spread) = (1 + rng.below(20), 1 + rng.below(20))
  List.filled_by(symbol_count, _ => {
    if rng.below(rarity) == 0 { F64(1 + rng.below(1 << rng.below(spread))) } else { 0.0 }
  })
}

test "shorter words come first, and each is the lowest that's free" {
  var lengths = List<Length>.filled(symbol_count, 9)
  (lengths['e'], lengths['t']) = (1, 8)
  code = Code.new(lengths) else panic("the lengths were refused")
  expect code.words['e'] == Word { bits: 0, length: 1 }
  expect code.words['t'] == Word { bits: 1, length: 8 }
  expect code.words[..3].map(word => word.bits) == [3, 5, 7]
  expect code.words[255].bits == 511
}

test "words that need too many slots, or leave some over, are refused" {
  var lengths = List<Length>.filled(symbol_count, 8)
  lengths[each(0, 255)] = each(1, 7, 9, 12)
  expect Code.new(lengths) is none
}

test "any weights give a code, whose slots start with their words" (seed: u32) {
  code = Code.new(lengths_for(uneven_weights(seed))) else panic("the lengths were refused")
  for slot, entry in code.slots {
    word = code.words[entry.symbol]
    expect entry.length == word.length and slot % (1 << Int(word.length)) == word.bits
  }
}

test "weights that are all zero give a code" {
  expect Code.new(lengths_for(List.filled(symbol_count, 0.0))) is not none
}

test "equal weights take 8 bits each" {
  expect lengths_for(List.filled(symbol_count, 3.0)).all(length => length == 8)
}

test "16 symbols take about 4 bits each" {
  lengths = lengths_for(List.filled_by(symbol_count, symbol => if symbol < 16 { 1.0 } else { 0.0 }))
  expect lengths[..16].sum(length => Int(length)) == 16 * 4 + 2
}

test "a heavier symbol never has a longer word" {
  weights = uneven_weights(each(0..20))
  lengths = lengths_for(weights)
  order = List.filled_by(symbol_count, symbol => symbol).sorted_by(symbol => -weights[symbol])
  expect order.map(symbol => lengths[symbol]).is_sorted()
}
