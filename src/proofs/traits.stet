// The lemmas and terms that the proofs in traits.stet need.
part of traits

spec fn are_filled(
  bytes: Tables,
  changes: Tables,
  table: Directions,
  orientation: Orientation,
  count: Int,
) -> Bool {
  every block: Block {
    if block.state < 16 and 16 * Int(block.kind) + block.state < count {
      describes(bytes[block.kind][block.state], block, table, orientation)
        and is_change(changes[block.kind][block.state], block, table, orientation)
    }
  }
}

proof fn covers_every_state(
  known: Traits,
  bytes: Tables,
  changes: Tables,
  table: Directions,
  orientation: Orientation,
) {
  require are_filled(bytes, changes, table, orientation, 4096)
  require every block: Block {
    known.bytes.one(block) == bytes[block.kind][block.state & 15]
      and known.changes.one(block) == changes[block.kind][block.state & 15]
  }

  claim every block: Block { table.rewrites(block, known.recoded(block), orientation) } by {
    low = Block { ..block, state: block.state & 15 }
    flips = known.changes.one(block)
    directions.high_bits_are_ignored(table, block, orientation)
    prove known.recoded(block).code() == Int((low.state ^ flips) & 15)
  }

  claim every block: Block { describes(known.bytes.one(block), block, table, orientation) } by {
    prove describes(
      known.bytes.one(block),
      Block { ..block, state: block.state & 15 },
      table,
      orientation,
    )
  }
}

proof fn knows_the_unknown(known: Traits, table: Directions, orientation: Orientation) {
  require every block: Block { describes(known.bytes.one(block), block, table, orientation) }

  claim every block: Block { known.is_unknown(block) == table.is_unknown(block) }

  prove every block: Block {
    known.is_joined(block) == any side: Side { table.joins(block, side) }
  } by {
    prove describes(known.bytes.one(block), block, table, orientation)
    prove known.is_joined(block) == Side.all.any(side => known.joins(block, orientation.side(side)))
  }
}
