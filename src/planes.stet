// Turns and mirrors a plane, which has one byte for each cell of a layer, row by row.
import ./geometry { Extent, Length, Orientation, Point }

part proofs/planes

type Vector = [u8; 32]
type Stride = Int where -(1 << 32) < it < 1 << 32

pub const tile_rows = 32

// The byte in column `x` of row `z`.
pub spec fn byte_at(plane: [u8], width: Int, x: Int, z: Int) -> u8 {
  opaque

  plane.get(z * width + x) else 0
}

// The byte that's at the place where the formulas put a cell of a plane of this `width` and
// `depth`.
pub spec fn turned_byte(
  turned: [u8],
  width: Length,
  depth: Length,
  orientation: Orientation,
  x: Int,
  z: Int,
) -> u8 {
  require 0 <= x < width, 0 <= z < depth

  before = Extent { width, height: 1, depth }
  place = orientation.place(Point { x, y: 0, z }, before)
  byte_at(turned, orientation.extent(before).width, place.x, place.z)
}

// `band` is some rows of a plane of this `width` and `depth`, from `first_row` on. This moves them
// to their places in `to`, which is all of the turned plane.
pub fn orient(
  band: [u8],
  first_row: Size,
  edit to: [u8],
  width: Length,
  depth: Length,
  orientation: Orientation,
) {
  require to.size == width * depth, first_row + band.size / width <= depth

  claim every z in 0..depth {
    every x in 0..width {
      turned_byte(to, width, depth, orientation, x, z)
        == if first_row <= z < first_row + band.size / width {
          byte_at(band, width, x, z - first_row)
        } else {
          turned_byte(old to, width, depth, orientation, x, z)
        }
    }
  }

  rows: Length = band.size / width
  is_reversed = if orientation.swaps_axes { orientation.flips_x } else { orientation.flips_z }
  first = if is_reversed { depth - first_row - rows } else { first_row }
  move = Move {
    width,
    depth,
    rows,
    first,
    flips_x: orientation.flips_x,
    flips_z: orientation.flips_z,
  }

  if not orientation.swaps_axes {
    copy_rows(band, edit to, move)
  } else if width >= 16 and rows >= tile_rows {
    transpose_tiles(band, edit to, move)
  } else {
    transpose_cells(band, edit to, move)
  }
}

// A band has `rows` rows of a plane of this `width` and `depth`. They become the turned plane's
// rows, or its columns, from `first` on.
data Move { width: Length, depth: Length, rows: Length, first: Size, flips_x: Bool, flips_z: Bool }
  where first + rows <= depth

inline fn flipped(is_flipped: Bool, at: Int, length: Length) -> Int {
  if is_flipped { length - 1 - at } else { at }
}

simd fn copy_rows(from: [u8], edit to: [u8], move: Move) {
  claim has_copied(from, old to, to, move, move.rows)

  Move { width, rows, .. } = move
  for z in 0..rows {
    invariant has_copied(from, old to, to, move, z)

    source = from[flipped(move.flips_z, z, rows) * width..][..width]
    edit target = to[(move.first + z) * width..][..width]
    if move.flips_x { copy_reversed(source, edit target) } else { target.copy_from(source) }
  }
}

inline fn copy_reversed(from: [u8], edit to: [u8]) {
  require to.size == from.size

  claim every i in 0..to.size { to[i] == from[from.size - 1 - i] }

  for at in 0..from.size - 31 by 32 {
    source = from[from.size - 32 - at..][..32]
    var vector = [u8(0); 32]
    for k in 0..32 { vector[k] = source[k] }
    edit target = to[at..at + 32]
    for k in 0..32 { target[k] = vector[31 - k] }
  }

  for at in from.size / 32 * 32..from.size { to[at] = from[from.size - 1 - at] }
}

// For a plane that's too narrow for a tile.
fn transpose_cells(from: [u8], edit to: [u8], move: Move) {
  claim are_placed(from, to, move, move.width, 0, move.rows)
  claim keeps_other_columns(old to, to, move)

  Move { width, depth, rows, first, .. } = move
  for column in 0..rows {
    for x, byte in from[flipped(move.flips_x, column, rows) * width..][..width] {
      invariant are_placed(from, to, move, x, column, column + 1)

      z = flipped(move.flips_z, x, width)
      to[z * depth + first + column] = byte
    }
  }
}

// A tile is 32 rows of 16 bytes, and becomes 16 rows of 32. The last tile in each direction is
// moved back to overlap its neighbor, so there's no ragged edge.
simd fn transpose_tiles(from: [u8], edit to: [u8], move: Move) {
  require move.width >= 16, move.rows >= 32

  claim are_placed(from, to, move, move.width, 0, move.rows)
  claim keeps_other_columns(old to, to, move)

  // Going down a strip before going across fills whole cache lines of `to`.
  Move { width, rows, .. } = move
  for strip in 0..(rows + 127) / 128 {
    // The earlier strips are done, and so is this one as far as it has come across.
    invariant are_placed(from, to, move, width, 0, 128 * strip)

    for across in 0..(width + 15) / 16 {
      x = min(16 * across, width - 16)
      for down in 4 * strip..min(4 * strip + 4, (rows + 31) / 32) {
        invariant are_placed(from, to, move, width, 0, 128 * strip)
          and keeps_other_columns(old to, to, move)
        invariant are_placed(from, to, move, 16 * across, 0, 128 * strip + 128)
        invariant are_placed(from, to, move, x + 16, 0, 32 * down)

        move_tile(from, edit to, move, x, min(32 * down, rows - 32))
      }
    }
  }
}

// A flip costs nothing here, since it only changes the order in which rows are loaded or stored.
inline fn move_tile(from: [u8], edit to: [u8], move: Move, x: Size, column: Size) {
  require x + 16 <= move.width, column + 32 <= move.rows

  claim keeps_other_columns(old to, to, move)
  claim every i in 0..move.width {
    every j in 0..move.rows {
      if (x <= i < x + 16 and column <= j < column + 32) or is_placed(from, old to, move, i, j) {
        is_placed(from, to, move, i, j)
      }
    }
  }

  tile = transposed(load_tile(from, move, x, column))
  store_tile(tile, edit to, move, x, column)
}

// Rows 0 to 15 go in the low halves of the vectors, and rows 16 to 31 in the high halves.
inline fn load_tile(from: [u8], move: Move, x: Size, column: Size) -> [Vector; 16] {
  require x + 16 <= move.width, column + 32 <= move.rows

  claim every row in 0..16 {
    every k in 0..32 {
      result[row][k] == byte_at(
        from,
        move.width,
        x + k % 16,
        flipped(move.flips_x, column + row + k / 16 * 16, move.rows),
      )
    }
  }

  at: Size = flipped(move.flips_x, column, move.rows) * move.width + x
  stride: Stride = if move.flips_x { -move.width } else { move.width }
  var tile = [[u8(0); 32]; 16]
  for row in 0..16 {
    low = from[at + row * stride..][..16]
    high = from[at + (row + 16) * stride..][..16]
    for k in 0..16 { tile[row][k] = low[k] }
    for k in 0..16 { tile[row][k + 16] = high[k] }
  }

  tile
}

inline fn store_tile(tile: [Vector; 16], edit to: [u8], move: Move, x: Size, column: Size) {
  require x + 16 <= move.width, column + 32 <= move.rows

  claim has_stored(tile, old to, to, move, x, column, 16)

  at: Size = flipped(move.flips_z, x, move.width) * move.depth + move.first + column
  stride: Stride = if move.flips_z { -move.depth } else { move.depth }
  for row in 0..16 {
    spec before = to
    spec z = flipped(move.flips_z, x + row, move.width)
    prove at + row * stride == z * move.depth + move.first + column
    edit target = to[at + row * stride..][..32]
    for k in 0..32 { target[k] = tile[row][k] }
    proof rest_of_plane_is_kept(before, to, move.depth, move.first + column, z, 32)
  }
}

// Transposes the 16 x 16 square in each half. Write a byte's row and column as one 8-bit number: a
// shuffle rotates that left by a bit, so four of them swap the row with the column.
inline fn transposed(tile: [Vector; 16]) -> [Vector; 16] {
  claim every row in 0..16 {
    every k in 0..32 { result[row][k] == tile[k % 16][k / 16 * 16 + row] }
  }

  shuffled(shuffled(shuffled(shuffled(tile))))
}

inline fn shuffled(tile: [Vector; 16]) -> [Vector; 16] {
  claim every row in 0..16 {
    every k in 0..32 {
      result[row][k] == tile[row / 2 + k % 2 * 8][k / 16 * 16 + row % 2 * 8 + k % 16 / 2]
    }
  }

  var out = [[u8(0); 32]; 16]
  for row in 0..8 {
    out[2 * row] = interleaved(tile[row], tile[row + 8], 0)
    out[2 * row + 1] = interleaved(tile[row], tile[row + 8], 8)
  }

  out
}

// Alternates eight bytes of `a` with eight of `b` in each half, which is one unpack instruction.
inline fn interleaved(a: Vector, b: Vector, first: Int) -> Vector {
  var out = [u8(0); 32]
  for k in 0..32 {
    lane = k / 16 * 16 + first + k % 16 / 2
    out[k] = if k % 2 == 0 { a[lane] } else { b[lane] }
  }

  out
}
