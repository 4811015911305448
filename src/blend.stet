// The vector code for a row of a paste, which takes 32 cells at a time.
import masks
import ./grid { Block }
import ./lookup { KindSet, Lookup, each_bit, load, store }

// A run of the building's cells. Only those whose byte in `mask` isn't 0 are wanted.
pub data Run { kinds: [u8], states: [u8], mask: [u8] }
  where states.size == kinds.size, mask.size == kinds.size

// Adds to `found` the position of each cell that needs a closer look, in order. That's one that's
// marked in `special`, or one that's wanted where the kind `under` it isn't `free`.
pub simd fn pick_out(run: Run, under: [u8], special: Lookup, free: KindSet, edit found: List<Int>) {
  require under.size == run.kinds.size

  // No block of the map that isn't free can be overwritten without that closer look.
  tested claim every at in 0..under.size {
    if run.mask[at] != 0 and not free.has(under[at]) { found.has(at) }
  }

  size = under.size
  if size < 32 {
    for at in 0..size {
      is_special = special.one(Block { kind: run.kinds[at], state: run.states[at] }) != 0
      if is_special or (run.mask[at] != 0 and not free.has(under[at])) { found.push(at) }
    }

    return
  }

  // The last vector is moved back to overlap its neighbor, so there's no ragged edge.
  for next in 0..size by 32 {
    at = min(next, size - 32)
    picked = pick_out_32(run, under, at, special, free)
    each_bit(picked >> (next - at), k => found.push(next + k))
  }
}

// Returns a bit for each of the 32 cells from `at` on.
inline fn pick_out_32(run: Run, under: [u8], at: Size, special: Lookup, free: KindSet) -> u32 {
  require under.size == run.kinds.size, at + 32 <= under.size

  claim every k in 0..32 {
    if run.mask[at + k] != 0 and not free.has(under[at + k]) { ((result >> k) & 1) == 1 }
  }

  mask = load(run.mask, at)
  kinds = load(under, at)
  marks = special.many(run.kinds[at..at + 32], run.states[at..at + 32])
  masks.bitmask_x32(k => (marks[k] != 0) | ((mask[k] != 0) & (not free.has(kinds[k]))))
}

// Copies each byte whose byte in `mask` isn't 0.
pub simd fn blend(mask: [u8], from: [u8], edit to: [u8]) {
  require mask.size == to.size, from.size == to.size

  claim every i in 0..to.size {
    to[i] == if mask[i] != 0 { from[i] } else { (old to)[i] }
  }

  for at in 0..to.size - 31 by 32 {
    store(edit to, at, selected(load(mask, at), load(from, at), load(to, at)))
  }

  for at in to.size / 32 * 32..to.size {
    to[at] = if mask[at] != 0 { from[at] } else { to[at] }
  }
}

inline fn selected(mask: [u8; 32], chosen: [u8; 32], other: [u8; 32]) -> [u8; 32] {
  var out = [u8(0); 32]
  for k in 0..32 {
    out[k] = if mask[k] != 0 { chosen[k] } else { other[k] }
  }

  out
}
