import random
import /tests/samples { views }

type FieldCount = Int where 1 <= it <= 12
type Megabytes = Int where 2 <= it <= 40

// A common substring that has no slot takes five times the memory, so neither the layout of the
// samples nor their number may hide one.
test "each run in a cycle of fields gets a slot, however many cycles there are" (
  fields: FieldCount,
  megabytes: Megabytes,
  size: SubstringSize,
  is_one_record: Bool,
  seed: u32,
) {
  var rng = random.new(seed)
  runs = List.filled_by(fields, field => List.filled(64 << rng.below(4), u8('a' + field)))
  cycle = if is_one_record { [runs.flat_map(run => run)] } else { runs }
  cycles = (megabytes << 20) / cycle.sum(sample => sample.size) + rng.below(1000)
  keys = Keys.new(size)
  frequent = Frequent.choose(views(cycle).repeat(cycles), keys)
  for run in runs {
    key = keys.at(run, 0)
    expect frequent.owners[frequent.slot_of(key)] == key
  }
}
