// Looks up a byte for each cell by its kind and its direction code, 32 cells at a time.
import masks
import ./grid { Block, Code }

pub type Vector = [u8; 32]

pub inline fn load(bytes: [u8], at: Int) -> Vector {
  claim every k in 0..32 { result[k] == bytes[at + k] }

  source = bytes[at..][..32]
  var vector = [u8(0); 32]
  for k in 0..32 { vector[k] = source[k] }
  vector
}

pub inline fn store(edit bytes: [u8], at: Int, vector: Vector) {
  edit target = bytes[at..][..32]
  for k in 0..32 { target[k] = vector[k] }
}

// A set of block kinds. Kind k is bit k / 16 % 8 of byte k % 16, in `low` if k is under 128. That
// way a whole vector is tested with three 16-byte lookups.
pub type KindSet { low: [u8; 16] = [0; 16], high: [u8; 16] = [0; 16] }

const bit_of_row: [u8; 16] = [1, 2, 4, 8, 16, 32, 64, 128, 1, 2, 4, 8, 16, 32, 64, 128]

pub fn KindSet.empty() -> KindSet { KindSet {} }
pub fn KindSet.all() -> KindSet { KindSet { low: [255; 16], high: [255; 16] } }

pub fn KindSet.where(is_member: fn(u8) -> Bool) -> KindSet {
  claim every kind: u8 { result.has(kind) == is_member(kind) }

  var set = KindSet {}
  for kind in 0..256 {
    invariant every each: u8 { set.has(each) == (each < kind and is_member(each)) }

    if is_member(u8(kind)) { set.add(u8(kind)) }
  }

  set
}

fn KindSet.add(edit self, kind: u8) {
  claim every each: u8 { @has(each) == (each == kind or (old self).has(each)) }

  bit = bit_of_row[kind >> 4]
  if kind < 128 { @low[kind & 15] |= bit } else { @high[kind & 15] |= bit }
}

pub inline fn KindSet.has(self, kind: u8) -> Bool {
  low = @low[kind & 15]
  high = @high[kind & 15]
  ((if kind < 128 { low } else { high }) & bit_of_row[kind >> 4]) != 0
}

// Each kind has a table of 16 bytes. `active` is the kinds whose table isn't all zeros.
pub type Lookup { tables: Tables, active: KindSet }
  claim every kind: u8 {
    every code in 0..16 { @active.has(kind) or @tables[kind][code] == 0 }
  }

pub type Tables = [[u8; 16]; 256]

pub fn Lookup.of(tables: Tables) -> Lookup {
  claim every block: Block { result.one(block) == tables[block.kind][block.state & 15] }

  Lookup { tables, active: KindSet.where(kind => tables[kind].any(byte => byte != 0)) }
}

pub fn Lookup.new(entry: fn(Block) -> u8) -> Lookup {
  claim every block: Block {
    if block.state < 16 { result.one(block) == entry(block) }
  }

  var tables = [[u8(0); 16]; 256]
  for kind in 0..256 {
    for code in 0..16 {
      invariant every block: Block {
        if block.state < 16 and 16 * Int(block.kind) + block.state < 16 * kind + code {
          tables[block.kind][block.state] == entry(block)
        }
      }

      tables[kind][code] = entry(Block { kind: u8(kind), state: u8(code) })
    }
  }

  Lookup.of(tables)
}

pub inline fn Lookup.one(self, block: Block) -> u8 { @tables[block.kind][block.state & 15] }

// Past this many kinds in a vector, it's quicker to finish one cell at a time.
const max_shuffles = 4

// One shuffle answers for all the cells of a kind, and neighbors seldom have many kinds. Air, stone
// and the other inactive kinds need none.
pub inline fn Lookup.many(self, kinds: [u8], states: [u8]) -> Vector {
  require kinds.size == 32, states.size == 32

  claim every k in 0..32 {
    result[k] == @one(Block { kind: kinds[k], state: states[k] })
  }

  var found = [u8(0); 32]
  var waiting = masks.bitmask_x32(k => @active.has(kinds[k]))
  for round in 0..max_shuffles {
    invariant every k in 0..32 {
      has_bit32(waiting, k) or found[k] == @one(Block { kind: kinds[k], state: states[k] })
    }

    // The rounds go in pairs, since a spare one costs less than a branch that's guessed wrong.
    if round % 2 == 0 and waiting == 0 { return found }
    kind = kinds[(waiting | (1 << 31)).trailing_zeros()]
    table = @tables[kind]
    for k in 0..32 {
      found[k] = if kinds[k] == kind { table[states[k] & 15] } else { found[k] }
    }

    waiting &= ~masks.bitmask_x32(k => kinds[k] == kind)
  }

  if waiting == 0 { found } else { @one_by_one(kinds, states) }
}

fn Lookup.one_by_one(self, kinds: [u8], states: [u8]) -> Vector {
  require kinds.size == 32, states.size == 32

  claim every k in 0..32 {
    result[k] == @one(Block { kind: kinds[k], state: states[k] })
  }

  var found = [u8(0); 32]
  for k in 0..32 { found[k] = @one(Block { kind: kinds[k], state: states[k] }) }
  found
}

pub inline fn each_bit(mask: u32, visit: fn(Int)) {
  var rest = u64(mask)
  while rest != 0 {
    visit(masks.first_set_bit(rest))
    rest = masks.clear_first_set_bit(rest)
  }
}
