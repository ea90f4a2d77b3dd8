import random

test "lengths are saved in pairs, and the longest in runs" {
  var learned = List<Length>.filled(symbol_count, 12)
  (learned[0], learned[1], learned[5]) = (1, 2, 3)
  expect write(learned) == [0xf9, 1, 143, 134, 255, 154]
  expect parse([0xf9, 1, 143, 134, 255, 154, 'h', 'i']) == Header { learned, size: 6 }
}

test "a header may have no codes" {
  expect write([]) == [0xf8]
  expect parse([0xf8, 'h', 'i']) == Header { learned: [], size: 1 }
  expect parse([]) == Header { learned: [], size: 0 }
}

test "any lengths come back whatever follows them, and are refused if they're cut short" (
  seed: u32,
  stretches: List<u8>,
) {
  var rng = random.new(seed)
  rarity = 1 << rng.below(11)
  learned = List<Length>.filled_by(rng.between(1, field_count) * symbol_count, _ => {
    if rng.below(rarity) == 0 { u8(rng.between(1, 12)) } else { 12 }
  })

  saved = write(learned)
  expect parse(saved + stretches) == Header { learned, size: saved.size }
  expect parse(saved[..rng.between(1, saved.size - 1)]) fails :truncated
}

test "a first byte that isn't a header's is refused" {
  expect parse([each(0, 'a', 0xf7, 0xff)]) fails :not_compact
}

test "a run of lengths past the last code is refused" {
  expect parse([0xf9, 255, 255]) fails :bad_code
}
