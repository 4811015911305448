// Turns and mirrors a plane, which has one byte for each cell of a layer, row by row.
import ./geometry { Length, Orientation }

type Vector = [u8; 32]
type Stride = Int where -(1 << 32) < it < 1 << 32

pub const tile_rows = 32

// `band` is some rows of a plane of this `width` and `depth`, from `first_row` on. This moves them
// to their places in `to`, which is all of the turned plane.
pub fn orient(
  band: [u8],
  first_row: Size,
  edit to: [u8],
  width: Length,
  depth: Length,
  orientation: Orientation,
) {
  require to.size == width * depth, first_row * width + band.size <= to.size

  rows: Length = band.size / width
  is_reversed = if orientation.swaps_axes { orientation.flips_x } else { orientation.flips_z }
  first = if is_reversed { depth - first_row - rows } else { first_row }
  if not orientation.swaps_axes {
    copy_rows(band, edit to[first * width..], width, rows, orientation)
  } else if width >= 16 and rows >= tile_rows {
    transpose_tiles(band, edit to[first..], width, rows, depth, orientation)
  } else {
    transpose_cells(band, edit to[first..], width, rows, depth, orientation)
  }
}

inline fn flipped(is_flipped: Bool, at: Int, length: Length) -> Int {
  if is_flipped { length - 1 - at } else { at }
}

simd fn copy_rows(
  from: [u8],
  edit to: [u8],
  width: Length,
  depth: Length,
  orientation: Orientation,
) {
  for z in 0..depth {
    source = from[flipped(orientation.flips_z, z, depth) * width..][..width]
    edit target = to[z * width..][..width]
    if orientation.flips_x { copy_reversed(source, edit target) } else { target.copy_from(source) }
  }
}

inline fn copy_reversed(from: [u8], edit to: [u8]) {
  require to.size == from.size

  for at in 0..from.size - 31 by 32 {
    source = from[from.size - 32 - at..][..32]
    var vector = [u8(0); 32]
    for k in 0..32 { vector[k] = source[k] }
    edit target = to[at..at + 32]
    for k in 0..32 { target[k] = vector[31 - k] }
  }

  for at in from.size / 32 * 32..from.size { to[at] = from[from.size - 1 - at] }
}

// For a plane that's too narrow for a tile. The rows of `to` are `stride` bytes apart.
fn transpose_cells(
  from: [u8],
  edit to: [u8],
  width: Length,
  depth: Length,
  stride: Length,
  orientation: Orientation,
) {
  for z in 0..depth {
    column = flipped(orientation.flips_x, z, depth)
    for x, byte in from[z * width..][..width] {
      to[flipped(orientation.flips_z, x, width) * stride + column] = byte
    }
  }
}

// A tile is 32 rows of 16 bytes, and becomes 16 rows of 32. A flip costs nothing here, since it
// only changes the order in which rows are loaded or stored. The last tile in each direction is
// moved back to overlap its neighbor, so there's no ragged edge.
simd fn transpose_tiles(
  from: [u8],
  edit to: [u8],
  width: Length,
  depth: Length,
  stride: Length,
  orientation: Orientation,
) {
  require width >= 16, depth >= 32

  load_stride: Stride = if orientation.flips_x { -width } else { width }
  store_stride: Stride = if orientation.flips_z { -stride } else { stride }

  // Going down a band before going across fills whole cache lines of `to`.
  for band in 0..depth by 128 {
    for next_x in 0..width by 16 {
      x = min(next_x, width - 16)
      for next_column in band..min(band + 128, depth) by 32 {
        column = min(next_column, depth - 32)
        load_at: Size = flipped(orientation.flips_x, column, depth) * width + x
        store_at: Size = flipped(orientation.flips_z, x, width) * stride + column
        tile = transposed(load_tile(from, load_at, load_stride))
        for row in 0..16 {
          edit target = to[store_at + row * store_stride..][..32]
          for k in 0..32 { target[k] = tile[row][k] }
        }
      }
    }
  }
}

// Rows 0 to 15 go in the low halves of the vectors, and rows 16 to 31 in the high halves.
inline fn load_tile(from: [u8], at: Size, stride: Stride) -> [Vector; 16] {
  var tile = [[u8(0); 32]; 16]
  for row in 0..16 {
    low = from[at + row * stride..][..16]
    high = from[at + (row + 16) * stride..][..16]
    for k in 0..16 { tile[row][k] = low[k] }
    for k in 0..16 { tile[row][k + 16] = high[k] }
  }

  tile
}

// Transposes the 16 x 16 square in each half. Write a byte's row and column as one 8-bit number: a
// shuffle rotates that left by a bit, so four of them swap the row with the column.
inline fn transposed(tile: [Vector; 16]) -> [Vector; 16] {
  shuffled(shuffled(shuffled(shuffled(tile))))
}

inline fn shuffled(tile: [Vector; 16]) -> [Vector; 16] {
  var out = [[u8(0); 32]; 16]
  for row in 0..8 {
    out[2 * row] = interleaved(tile[row], tile[row + 8], 0)
    out[2 * row + 1] = interleaved(tile[row], tile[row + 8], 8)
  }

  out
}

// Alternates eight bytes of `a` with eight of `b` in each half, which is one unpack instruction.
inline fn interleaved(a: Vector, b: Vector, first: Int) -> Vector {
  var out = [u8(0); 32]
  for k in 0..32 {
    lane = k / 16 * 16 + first + k % 16 / 2
    out[k] = if k % 2 == 0 { a[lane] } else { b[lane] }
  }

  out
}
