// The block that a paste uses in place of each one that has no mirrored form.
import ../directions { Directions }
import ../geometry { Side }
import ../grid { Block, air }
import ../sketch

pub type StandIn { pub readonly block: Block }
  claim @block.kind != air.kind

pub table Unusable | message: Str {
  not_a_block      | "isn't a known KIND or KIND:STATE, with numbers from 0 to 255"
  air              | "is air"
  unknown_code     | "has a code that the table lacks"
  joined           | "is only a part of an object that spans several cells"
}

pub fn StandIn.new(block: Block, table: Directions) -> StandIn {
  claim if succeeds { result.block == block }
  claim fails
    == (block.kind == air.kind
      or (table.has_codes(block.kind) and table.meaning(block) is none)
      or any side: Side { table.joins(block, side) })

  if block.kind == air.kind { fail Unusable.air }
  if table.has_codes(block.kind) {
    meaning = table.meaning(block) else fail Unusable.unknown_code

    // Nothing would answer its join, so it would be half a door.
    if Side.all.any(side => meaning.joins(side)) { fail Unusable.joined }
  }

  StandIn { block }
}

// `word` is written like a cell of a grid's text.
pub fn parse(word: Str, table: Directions) -> StandIn {
  block = sketch.parse_cell(word, table) else fail Unusable.not_a_block
  StandIn.new(block, table)
}
