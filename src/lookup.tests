import random

test "a set has just the kinds that it was given" {
  for member in 0..256 {
    set = KindSet.where(kind => kind == member)
    for kind in 0..256 { expect set.has(u8(kind)) == (kind == member) }
  }
}

// A third of the kinds are inactive.
fn scrambled(block: Block) -> u8 {
  if block.kind % 3 == 0 { 0 } else { block.kind *% 31 +% u8(block.code()) *% 7 }
}

// From one kind in a vector to well past `max_shuffles`.
type Variety = Int where 1 <= it <= 12

test "vectors give what cells would, one at a time" (size: u8, variety: Variety, seed: u64) {
  var rng = random.new(seed)
  var palette = List<u8>(), kinds = List<u8>(), states = List<u8>()
  for _ in 0..variety { palette.push(u8(rng.below(256))) }
  for _ in 0..Int(size) + 32 {
    kinds.push(palette[rng.below(variety)])
    states.push(u8(rng.below(256)))
  }

  table = Lookup.new(scrambled)
  for at in 0..kinds.size - 31 {
    found = table.many(kinds[at..at + 32], states[at..at + 32])
    for k in 0..32 {
      expect found[k] == scrambled(Block { kind: kinds[at + k], state: states[at + k] })
    }
  }
}
