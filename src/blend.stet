// Pastes the ordinary blocks of a row, 32 at a time, and picks out the rest for a closer look.
import masks
import ./grid { Block }
import ./lookup { KindSet, Lookup, each_bit, load, store }

// A run of the building's cells. Only those whose byte in `mask` isn't 0 are wanted.
pub data Run { kinds: [u8], states: [u8], mask: [u8] }
  where states.size == kinds.size, mask.size == kinds.size

// Copies each wanted cell that isn't marked in `special`, if the map has a `free` kind there. Calls
// `set_aside` with the position of every other wanted cell.
pub simd fn blend(
  run: Run,
  edit kinds: [u8],
  edit states: [u8],
  special: Lookup,
  free: KindSet,
  set_aside: fn(Int),
) {
  require kinds.size == run.kinds.size, states.size == kinds.size

  // A cell that's masked out, or whose kind in the map isn't free, keeps both of its bytes.
  claim every i in 0..kinds.size {
    if run.mask[i] == 0 or not free.has((old kinds)[i]) {
      kinds[i] == (old kinds)[i] and states[i] == (old states)[i]
    }
  }

  for at in 0..kinds.size - 31 by 32 {
    mask = load(run.mask, at)
    wanted = masks.bitmask_x32(k => mask[k] != 0)
    if wanted == 0 { continue }

    marks = special.many(run.kinds[at..at + 32], run.states[at..at + 32])
    old_kinds = load(kinds, at)
    var copies = [u8(0); 32]
    for k in 0..32 {
      copies[k] = if (mask[k] != 0) & (marks[k] == 0) & free.has(old_kinds[k]) { 255 } else { 0 }
    }

    store(edit kinds, at, selected(copies, load(run.kinds, at), old_kinds))
    store(edit states, at, selected(copies, load(run.states, at), load(states, at)))
    each_bit(wanted & masks.bitmask_x32(k => copies[k] == 0), k => set_aside(at + k))
  }

  for at in kinds.size / 32 * 32..kinds.size {
    if run.mask[at] == 0 { continue }
    block = Block { kind: run.kinds[at], state: run.states[at] }
    if special.one(block) == 0 and free.has(kinds[at]) {
      (kinds[at], states[at]) = (block.kind, block.state)
    } else {
      set_aside(at)
    }
  }
}

inline fn selected(mask: [u8; 32], chosen: [u8; 32], other: [u8; 32]) -> [u8; 32] {
  var out = [u8(0); 32]
  for k in 0..32 {
    out[k] = if mask[k] != 0 { chosen[k] } else { other[k] }
  }

  out
}
