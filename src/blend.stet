// The vector code for a row of a grid, which takes 32 cells at a time.
import masks
import ./grid { Block }
import ./lookup { KindSet, Lookup, each_bit, load, store }

// Some consecutive cells of a grid. Only those whose byte in `mask` isn't 0 are wanted.
pub data Run { kinds: [u8], states: [u8], mask: [u8] }
  where states.size == kinds.size, mask.size == kinds.size

// A cell needs a closer look if it's marked in `special`, or if it's wanted where the kind `under`
// it isn't `free`.
pub spec fn needs_look(run: Run, under: [u8], special: Lookup, free: KindSet, at: Int) -> Bool {
  0 <= at < run.kinds.size
    and at < under.size
    and (special.one(Block { kind: run.kinds[at], state: run.states[at] }) != 0
      or (run.mask[at] != 0 and not free.has(under[at])))
}

// Fills `found` with the position of each cell that needs a closer look.
pub simd fn pick_out(run: Run, under: [u8], special: Lookup, free: KindSet, edit found: List<Int>) {
  require under.size == run.kinds.size

  claim rises(found)
  claim every at: Int { found.has(at) == needs_look(run, under, special, free, at) }

  found.clear()
  size = under.size
  if size < 32 {
    for at in 0..size {
      is_special = special.one(Block { kind: run.kinds[at], state: run.states[at] }) != 0
      if is_special or (run.mask[at] != 0 and not free.has(under[at])) { found.push(at) }
    }

    return
  }

  // The last vector is moved back to overlap its neighbor, so there's no ragged edge.
  for vector in 0..(size + 31) / 32 {
    invariant every i: Int {
      found.has(i) == (i < 32 * vector and needs_look(run, under, special, free, i))
    }

    next = 32 * vector
    at = min(next, size - 32)
    push_bits(pick_out_32(run, under, at, special, free), at, next - at, edit found)
  }
}

// Each is greater than all those before it.
pub spec fn rises(numbers: [Int]) -> Bool {
  every j in 0..numbers.size {
    every i in 0..j { numbers[i] < numbers[j] }
  }
}

// Adds `at + k` for each bit k that's set, from bit `first` on.
inline fn push_bits(bits: u32, at: Size, first: Size, edit found: List<Int>) {
  require first < 32

  proved require rises(found), every each in found { each < at + first }
  claim rises(found)
  claim every i: Int {
    found.has(i) == ((old found).has(i) or (i >= at + first and has_bit(bits, i - at)))
  }

  var rest = u64(bits >> first << first)
  spec var from: Int = first
  while rest != 0 {
    invariant first <= from
      and every k in 0..64 { has_bit(rest, k) == (k >= from and has_bit(bits, k)) }
    invariant rises(found)
    invariant every i: Int {
      found.has(i)
        == ((old found).has(i) or (at + first <= i < at + from and has_bit(bits, i - at)))
    }

    k = masks.first_set_bit(rest)
    found.push(at + k)
    rest = masks.clear_first_set_bit(rest)
    spec from = k + 1
  }
}

// Returns a bit for each of the 32 cells from `at` on.
inline fn pick_out_32(run: Run, under: [u8], at: Size, special: Lookup, free: KindSet) -> u32 {
  require under.size == run.kinds.size, at + 32 <= under.size

  claim every i in at..at + 32 {
    has_bit(result, i - at) == needs_look(run, under, special, free, i)
  }

  mask = load(run.mask, at)
  kinds = load(under, at)
  marks = special.many(run.kinds[at..at + 32], run.states[at..at + 32])
  masks.bitmask_x32(k => (marks[k] != 0) | ((mask[k] != 0) & (not free.has(kinds[k]))))
}

// Copies each byte whose byte in `mask` isn't 0.
pub simd fn blend(mask: [u8], from: [u8], edit to: [u8]) {
  require mask.size == to.size, from.size == to.size

  claim every i in 0..to.size {
    to[i] == if mask[i] != 0 { from[i] } else { (old to)[i] }
  }

  for at in 0..to.size - 31 by 32 {
    store(edit to, at, selected(load(mask, at), load(from, at), load(to, at)))
  }

  for at in to.size / 32 * 32..to.size {
    to[at] = if mask[at] != 0 { from[at] } else { to[at] }
  }
}

// Zeroes each byte whose byte in `mask` isn't 0.
pub simd fn clear(mask: [u8], edit to: [u8]) {
  require mask.size == to.size

  claim every i in 0..to.size {
    to[i] == if mask[i] != 0 { 0 } else { (old to)[i] }
  }

  for at in 0..to.size - 31 by 32 {
    store(edit to, at, selected(load(mask, at), [0; 32], load(to, at)))
  }

  for at in to.size / 32 * 32..to.size {
    to[at] = if mask[at] != 0 { 0 } else { to[at] }
  }
}

inline fn selected(mask: [u8; 32], chosen: [u8; 32], other: [u8; 32]) -> [u8; 32] {
  var out = [u8(0); 32]
  for k in 0..32 {
    out[k] = if mask[k] != 0 { chosen[k] } else { other[k] }
  }

  out
}

// Copies `mask`, but with a 0 for each cell whose kind isn't `wanted`.
pub simd fn mask_kinds(mask: [u8], kinds: [u8], wanted: KindSet, edit to: [u8]) {
  require mask.size == to.size, kinds.size == to.size

  claim every i in 0..to.size {
    to[i] == if wanted.has(kinds[i]) { mask[i] } else { 0 }
  }

  for at in 0..to.size - 31 by 32 {
    store(edit to, at, mask_32_kinds(load(mask, at), load(kinds, at), wanted))
  }

  for at in to.size / 32 * 32..to.size {
    to[at] = if wanted.has(kinds[at]) { mask[at] } else { 0 }
  }
}

inline fn mask_32_kinds(mask: [u8; 32], kinds: [u8; 32], wanted: KindSet) -> [u8; 32] {
  var out = [u8(0); 32]
  for k in 0..32 {
    out[k] = if wanted.has(kinds[k]) { mask[k] } else { 0 }
  }

  out
}
