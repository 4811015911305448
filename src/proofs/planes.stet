// The lemmas and terms that the proofs in planes.stet need.
part of planes

// Two planes differ only in the `count` bytes from column `x` of row `z` on.
proof fn rest_of_plane_is_kept(before: [u8], after: [u8], width: Int, x: Int, z: Int, count: Int) {
  require 0 <= z, 0 <= x, 0 <= count, x + count <= width, after.size == before.size
  require every i in 0..after.size {
    z * width + x <= i < z * width + x + count or after[i] == before[i]
  }

  claim every row: Int {
    every column in 0..width {
      (row == z and x <= column < x + count)
        or byte_at(after, width, column, row) == byte_at(before, width, column, row)
    }
  }
}

// The first `count` of the band's new rows are in place, and nothing else has changed.
spec fn has_copied(from: [u8], before: [u8], after: [u8], move: Move, count: Int) -> Bool {
  every z in 0..move.depth {
    every x in 0..move.width {
      byte_at(after, move.width, x, z)
        == if move.first <= z < move.first + count {
          byte_at(
            from,
            move.width,
            flipped(move.flips_x, x, move.width),
            flipped(move.flips_z, z - move.first, move.rows),
          )
        } else {
          byte_at(before, move.width, x, z)
        }
    }
  }
}

// Column `x` of the band has become a row, and has the right byte in this one of its new columns.
spec fn is_placed(from: [u8], to: [u8], move: Move, x: Int, column: Int) -> Bool {
  require 0 <= x < move.width, 0 <= column < move.rows

  byte_at(to, move.depth, move.first + column, flipped(move.flips_z, x, move.width))
    == byte_at(from, move.width, x, flipped(move.flips_x, column, move.rows))
}

// The band's new columns in `start..end` are right, as far as they come from its first `width`.
spec fn are_placed(from: [u8], to: [u8], move: Move, width: Int, start: Int, end: Int) -> Bool {
  every x in 0..move.width {
    every column in 0..move.rows {
      if x < width and start <= column < end { is_placed(from, to, move, x, column) }
    }
  }
}

spec fn keeps_other_columns(before: [u8], after: [u8], move: Move) -> Bool {
  every z in 0..move.width {
    every x in 0..move.depth {
      move.first <= x < move.first + move.rows
        or byte_at(after, move.depth, x, z) == byte_at(before, move.depth, x, z)
    }
  }
}

// The tile's first `count` rows are in place, and nothing else has changed.
spec fn has_stored(
  tile: [Vector; 16],
  before: [u8],
  after: [u8],
  move: Move,
  x: Int,
  column: Int,
  count: Int,
) -> Bool {
  require count <= 16

  every z in 0..move.width {
    every j in 0..move.depth {
      row = flipped(move.flips_z, z, move.width) - x
      k = j - move.first - column
      byte_at(after, move.depth, j, z)
        == if 0 <= row < count and 0 <= k < 32 {
          tile[row][k]
        } else {
          byte_at(before, move.depth, j, z)
        }
    }
  }
}
