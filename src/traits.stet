// What the table says of each block that has been moved by a turn, and still has its old code,
// packed into a byte. It's 0 for an ordinary block, so vector code can pick out the few that need a
// closer look.
import masks
import ./directions { Directions }
import ./geometry { Orientation, Side }
import ./grid { Block, Code }
import ./lookup { Lookup, Tables, each_bit }

part proofs/traits

// Why a block's code couldn't be rewritten.
pub type Flaw = no_mirror | unknown_code

// One for each side that the block joins.
const join_bits: u8 = 0b11_1111
const no_mirror_bit: u8 = 1 << 6
const unknown_code_bit: u8 = 1 << 7

// In `changes`, the low four bits are those of the code that a turn flips.
const flawed_bit: u8 = 1 << 7

pub type Traits { pub readonly bytes: Lookup, changes: Lookup }

pub fn Traits.new(table: Directions, orientation: Orientation) -> Traits {
  claim every block: Block { table.rewrites(block, result.recoded(block), orientation) }
  claim every block: Block {
    every side: Side {
      result.joins(block, orientation.side(side)) == table.joins(block, side)
    }
  }

  claim every block: Block {
    (result.flaw(block) is not none)
      == (table.has_codes(block.kind)
        and every code: Code { not table.turns(block, code, orientation) })
  }

  claim every block: Block {
    (result.flaw(block) == :no_mirror) == table.has_no_form(block, orientation)
  }

  claim every block: Block {
    result.lacks_code(block) == (table.has_codes(block.kind) and table.meaning(block) is none)
  }

  claim every block: Block { result.is_unknown(block) == table.is_unknown(block) }

  var bytes = [[u8(0); 16]; 256], changes = [[u8(0); 16]; 256]
  for kind in 0..256 {
    for code in 0..16 {
      invariant are_filled(bytes, changes, table, orientation, 16 * kind + code)

      block = Block { kind: u8(kind), state: u8(code) }
      bytes[kind][code] = packed(block, table, orientation)
      changes[kind][code] = change(block, table, orientation)
    }
  }

  known = Traits { bytes: Lookup.of(bytes), changes: Lookup.of(changes) }
  proof covers_every_state(known, bytes, changes, table, orientation)
  proof knows_the_unknown(known, table, orientation)
  known
}

spec fn is_change(flips: u8, block: Block, table: Directions, orientation: Orientation) -> Bool {
  if flips == flawed_bit or not table.has_codes(block.kind) {
    (flips & 15) == 0 and every code: Code { not table.turns(block, code, orientation) }
  } else {
    table.turns(block, Int((block.state ^ flips) & 15), orientation)
  }
}

fn change(block: Block, table: Directions, orientation: Orientation) -> u8 {
  claim is_change(result, block, table, orientation)

  if not table.has_codes(block.kind) { return 0 }
  code = table.oriented_code(block, orientation) else return flawed_bit
  u8(code ^ block.code())
}

pub fn Traits.recoded(self, block: Block) -> Block {
  Block { ..block, state: block.state ^ (@changes.one(block) & 15) }
}

// The first `count` states have been rewritten, and the rest are as they were.
pub spec fn Traits.has_recoded(self, kinds: [u8], before: [u8], after: [u8], count: Int) -> Bool {
  before.size == kinds.size and after.size == kinds.size and every i in 0..kinds.size {
    after[i]
      == if i < count {
        @recoded(Block { kind: kinds[i], state: before[i] }).state
      } else {
        before[i]
      }
  }
}

// Rewrites each direction code, and calls `flawed` with each position whose code has no new form.
pub simd fn Traits.recode(self, kinds: [u8], edit states: [u8], flawed: fn(Int, Block)) {
  require states.size == kinds.size

  claim @has_recoded(kinds, old states, states, kinds.size)

  for vector in 0..kinds.size / 32 {
    invariant @has_recoded(kinds, old states, states, 32 * vector)

    at = 32 * vector
    changes = @changes.many(kinds[at..at + 32], states[at..at + 32])
    edit target = states[at..at + 32]
    for k in 0..32 { target[k] ^= changes[k] & 15 }
    each_bit(masks.bitmask_x32(k => changes[k] >= flawed_bit), k => flawed(at + k, Block {
      kind: kinds[at + k],
      state: states[at + k],
    }))
  }

  for at in kinds.size / 32 * 32..kinds.size {
    block = Block { kind: kinds[at], state: states[at] }
    change = @changes.one(block)
    states[at] ^= change & 15
    if change >= flawed_bit { flawed(at, block) }
  }
}

// The byte has the table's joins, turned, and has a flaw just if the code can't be rewritten.
spec fn describes(bits: u8, block: Block, table: Directions, orientation: Orientation) -> Bool {
  (every side: Side {
    ((bits & side_bit(orientation.side(side))) != 0) == table.joins(block, side)
  })
    and bits <= unknown_code_bit
    and (bits == unknown_code_bit) == (table.has_codes(block.kind) and table.meaning(block) is none)
    and (bits >= no_mirror_bit)
      == (table.has_codes(block.kind)
        and every code: Code { not table.turns(block, code, orientation) })
}

fn packed(block: Block, table: Directions, orientation: Orientation) -> u8 {
  claim describes(result, block, table, orientation)

  if not table.has_codes(block.kind) { return 0 }
  meaning = table.meaning(block) else return unknown_code_bit
  var bits = if table.oriented_code(block, orientation) is none { no_mirror_bit } else { 0 }
  for at, side in Side.all {
    invariant bits < unknown_code_bit
    invariant (bits >= no_mirror_bit) == (table.oriented_code(block, orientation) is none)
    invariant every each: Side {
      ((bits & side_bit(orientation.side(each))) != 0) == (Int(each) < at and meaning.joins(each))
    }

    if meaning.joins(side) { bits |= side_bit(orientation.side(side)) }
  }

  bits
}

fn side_bit(side: Side) -> u8 { u8(1) << Int(side) }

pub fn Traits.joins(self, block: Block, side: Side) -> Bool {
  (@bytes.one(block) & side_bit(side)) != 0
}

// Whether `other`, which is on that side of the block, goes on with its object.
pub inline fn Traits.answers(self, block: Block, side: Side, other: Block) -> Bool {
  other.kind == block.kind and @joins(other, side.opposite())
}

pub fn Traits.flaw(self, block: Block) -> Flaw? {
  bits = @bytes.one(block)
  if (bits & no_mirror_bit) != 0 { return :no_mirror }
  if (bits & unknown_code_bit) != 0 { return :unknown_code }
  none
}

pub fn Traits.is_joined(self, block: Block) -> Bool { (@bytes.one(block) & join_bits) != 0 }

// Whether any of the kind's codes is a part of an object.
pub fn Traits.may_be_joined(self, kind: u8) -> Bool {
  any code in 0..16 { @is_joined(Block { kind, state: u8(code) }) }
}

// The table describes its kind's codes, but not this one. The list calls that `unknown-code`.
pub fn Traits.lacks_code(self, block: Block) -> Bool { @bytes.one(block) == unknown_code_bit }

// A block is only called unknown if its kind has a join too, so that it may be a part of any object
// beside it. A paste protects those in the map.
pub fn Traits.is_unknown(self, block: Block) -> Bool {
  @lacks_code(block) and @may_be_joined(block.kind)
}
