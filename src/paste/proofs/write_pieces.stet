// How far a piece has been made, and the lemmas that the claims in write_pieces.stet need.
part of write_pieces

// The wanted cells have been copied, up to row `z` of this plane, where layer y has the planes 2y
// and 2y + 1. No byte has changed that isn't under a wanted cell.
spec fn has_stamped(
  paste: Paste,
  turned: Layers,
  at: Int,
  before: [u8],
  after: [u8],
  planes: Int,
  z: Int,
) -> Bool {
  after.size == before.size
    and if turned.are_for(paste) {
      (every cell: Point {
        every plane in 0..2 {
          is_done = 2 * cell.y + plane < planes or (2 * cell.y + plane == planes and cell.z < z)
          if paste.overlap.has(cell)
              and turned.wants(cell)
              and is_done
              and after.get(paste.offset(plane, cell) - at) is some(byte) {
            byte == turned.building.byte(plane, cell)
          }
        }
      })
        and every i, byte in after {
          byte == before[i] or any cell: Point {
            any plane in 0..2 {
              paste.overlap.has(cell) and turned.wants(cell) and paste.offset(plane, cell) == at + i
            }
          }
        }
    }
}

// The same, for just one row.
spec fn has_stamped_row(
  paste: Paste,
  turned: Layers,
  at: Int,
  before: [u8],
  after: [u8],
  y: Int,
  plane: Int,
  z: Int,
) -> Bool {
  after.size == before.size
    and if turned.are_for(paste) {
      (every cell: Point {
        if paste.overlap.has(cell)
            and turned.wants(cell)
            and cell.y == y
            and cell.z == z
            and after.get(paste.offset(plane, cell) - at) is some(byte) {
          byte == turned.building.byte(plane, cell)
        }
      })
        and every i, byte in after {
          byte == before[i] or any cell: Point {
            paste.overlap.has(cell)
              and turned.wants(cell)
              and cell.y == y
              and cell.z == z
              and paste.offset(plane, cell) == at + i
          }
        }
    }
}

proof fn one_more_row(
  paste: Paste,
  turned: Layers,
  at: Int,
  start: [u8],
  before: [u8],
  after: [u8],
  y: Int,
  plane: Int,
  z: Int,
) {
  require 0 <= plane < 2, has_stamped(paste, turned, at, start, before, 2 * y + plane, z)
  require has_stamped_row(paste, turned, at, before, after, y, plane, z)

  claim has_stamped(paste, turned, at, start, after, 2 * y + plane, z + 1)

  prove every a: Point {
    every b: Point {
      every other in 0..2 {
        if paste.overlap.has(a)
            and paste.overlap.has(b)
            and paste.offset(other, a) == paste.offset(plane, b) {
          a == b and other == plane
        }
      }
    }
  } by {
    first = a.plus(paste.at)
    second = b.plus(paste.at)
    geometry.numbers_differ(
      paste.inputs.map.extent,
      Point { ..first, y: 2 * first.y + other },
      Point { ..second, y: 2 * second.y + plane },
    )
  }
}

// Rows of `length` bytes start `width` apart, from `first` on. Only these reach into `0..size`.
proof fn row_reaches(first: Int, length: Int, width: Int, size: Int, row: Int) {
  require width > 0

  claim if first + row * width + length > 0 { row > (-first - length).floor_div(width) }
  claim if first + row * width < size { row < (size - first).ceil_div(width) }
}
