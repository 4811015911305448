// What the table says of each block in a grid that has been turned, packed into a byte. It's 0 for
// an ordinary block, so vector code can pick out the few that need a closer look.
import ./directions { Directions }
import ./geometry { Orientation, Side }
import ./grid { Block }
import ./lookup { Lookup }

// Why a block's code couldn't be rewritten.
pub type Flaw = no_mirror | unknown_code

// The low six bits are the sides that the block joins.
const no_mirror_bit: u8 = 1 << 6
const unknown_code_bit: u8 = 1 << 7

pub type Traits { pub readonly bytes: Lookup }

pub fn Traits.new(table: Directions, orientation: Orientation) -> Traits {
  Traits { bytes: Lookup.new(block => packed(block, table, orientation)) }
}

fn packed(block: Block, table: Directions, orientation: Orientation) -> u8 {
  if not table.has_codes(block.kind) { return 0 }
  meaning = table.meaning(block) else return unknown_code_bit

  // A block with no mirrored form kept its old code, though its neighbors have moved around it.
  kept_code = table.oriented_code(block, orientation) is none
  var bits = if kept_code { no_mirror_bit } else { 0 }
  for side in Side.all {
    if meaning.joins(side) {
      bits |= side_bit(if kept_code { orientation.side(side) } else { side })
    }
  }

  bits
}

fn side_bit(side: Side) -> u8 { u8(1) << Int(side) }

pub fn Traits.joins(self, block: Block, side: Side) -> Bool {
  (@bytes.one(block) & side_bit(side)) != 0
}

pub fn Traits.flaw(self, block: Block) -> Flaw? {
  bits = @bytes.one(block)
  if (bits & no_mirror_bit) != 0 { return :no_mirror }
  if (bits & unknown_code_bit) != 0 { return :unknown_code }
  none
}

pub fn Traits.is_joined(self, block: Block) -> Bool {
  (@bytes.one(block) & ~(no_mirror_bit | unknown_code_bit)) != 0
}

// Whether any of the kind's codes is a part of an object.
pub fn Traits.may_be_joined(self, kind: u8) -> Bool {
  for code in 0..16 {
    if @is_joined(Block { kind, state: u8(code) }) { return true }
  }

  false
}
