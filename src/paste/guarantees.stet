// What a paste's new map is, and the theorems about it that users rely on. Their conditions are
// what `planning.plan` and `Writer.write_stretch` claim.
import ../geometry { Point }
import ../grid
import ../listing { any_list_replaced }
import ./planning { Plan }
import ./setup { Contents, Paste }

// `piece` is what the new map should have from `at` on. Each cell that's pasted has the building's
// block with its new code, and each that's replaced has the stand-in. Every other byte is the old
// map's, or 0 where a block is removed.
pub spec fn is_new_map(paste: Paste, plan: Plan, files: Contents, at: Int, piece: [u8]) -> Bool {
  (every cell: Point {
    every plane in 0..2 {
      if paste.overlap.has(cell)
          and plan.new_block(paste, files, cell) is some(block)
          and piece.get(paste.offset(plane, cell) - at) is some(byte) {
        byte == if plane == 0 { block.kind } else { block.state }
      }
    }
  })
    and every i, byte in piece {
      (any cell: Point {
        any plane in 0..2 {
          plan.writes(paste, files, cell) and paste.offset(plane, cell) == at + i
        }
      }) or if plan.removes(paste, at + i) { byte == 0 } else { files.map.get(at + i) == byte }
    }
}

// A block of the map that's unknown, or of a kind that may not be overwritten, keeps both of its
// bytes, unless it's removed.
pub proof fn protected_blocks_are_kept(
  paste: Paste,
  plan: Plan,
  files: Contents,
  at: Int,
  piece: [u8],
  place: Point,
  plane: Int,
) {
  spec map = paste.inputs.map.extent
  spec offset = grid.header_size + map.number(place.x, 2 * place.y + plane, place.z)
  spec block = grid.block_in(files.map, map, place)

  require every cell: Point {
    if paste.extent.has(cell) {
      plan.keeps_the_rules(paste, files, cell) and plan.replaces_rightly(paste, files, cell)
    }
  }

  require is_new_map(paste, plan, files, at, piece), at <= offset < at + piece.size
  require map.has(place), 0 <= plane < 2
  require not paste.over.has(block.kind) or paste.map_traits.is_unknown(block)

  claim plan.removes(paste, offset)
    or piece[offset - at] == grid.byte_in(files.map, map, plane, place)

  prove every cell: Point {
    every other in 0..2 {
      if plan.writes(paste, files, cell) { paste.offset(other, cell) != offset }
    }
  } by {
    under = cell.plus(paste.at)
    geometry.numbers_differ(
      map,
      Point { ..under, y: 2 * under.y + other },
      Point { ..place, y: 2 * place.y + plane },
    )
  }
}

// A cell that's listed as replaced has both of the stand-in's bytes in the new map. What's written
// for any other cell is the building's own block.
pub proof fn stand_ins_are_where_they_are_listed(
  paste: Paste,
  plan: Plan,
  files: Contents,
  at: Int,
  piece: [u8],
  cell: Point,
  plane: Int,
) {
  spec number = paste.extent.number(cell.x, cell.y, cell.z)

  require paste.extent.has(cell), 0 <= plane < 2
  require plan.lists_the_replaced(paste), plan.replaces_rightly(paste, files, cell)
  require is_new_map(paste, plan, files, at, piece)

  claim if any_list_replaced(plan.inside, number) or any_list_replaced(plan.outside, number) {
    paste.overlap.has(cell)
      and paste.stand_in is some(stand_in)
      and if piece.get(paste.offset(plane, cell) - at) is some(byte) {
        byte == if plane == 0 { stand_in.block.kind } else { stand_in.block.state }
      }
  } else if plan.writes(paste, files, cell) {
    plan.pastes(paste, files, cell)
      and plan.new_block(paste, files, cell) == paste.traits.recoded(paste.block(files, cell))
  } else {
    not plan.pastes(paste, files, cell)
  }
}
