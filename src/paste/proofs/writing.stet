// How far a piece has been made, and the lemmas that the claims in writing.stet need.
part of writing

spec fn is_noted(plan: Plan, batch: Int, cell: Int) -> Bool {
  plan.inside.get(batch) is some(notes) and explain(notes, cell)
}

// It's as it was, except that the cells in `gone` are no longer wanted.
spec fn lacks_just(turned: Layers, was: Layers, paste: Paste, gone: [Size]) -> Bool {
  turned.building.layers == was.building.layers
    and if was.are_for(paste) {
      turned.are_for(paste) and every cell: Point {
        if paste.extent.has(cell) and was.building.layers.has(cell.y) {
          turned.wants(cell)
              == (was.wants(cell)
                and not any each in gone { each == paste.extent.number(cell.x, cell.y, cell.z) })
            and if turned.wants(cell) { turned.building.block(cell) == was.building.block(cell) }
        }
      }
    }
}

// It's as it was, except that these cells are wanted, and have this block.
spec fn has_put(
  turned: Layers,
  was: Layers,
  paste: Paste,
  cells: [Size],
  block: grid.Block,
) -> Bool {
  if was.are_for(paste) {
    turned.are_for(paste) and every cell: Point {
      if paste.extent.has(cell) and was.building.layers.has(cell.y) {
        is_put = any each in cells { each == paste.extent.number(cell.x, cell.y, cell.z) }
        turned.wants(cell) == (is_put or was.wants(cell))
          and turned.building.block(cell) == if is_put { block } else { was.building.block(cell) }
      }
    }
  }
}

// The wanted cells have been copied, up to row `z` of this plane, where layer y has the planes 2y
// and 2y + 1. No byte has changed that isn't under a wanted cell.
spec fn has_stamped(
  paste: Paste,
  turned: Layers,
  at: Int,
  before: [u8],
  after: [u8],
  planes: Int,
  z: Int,
) -> Bool {
  after.size == before.size
    and if turned.are_for(paste) {
      (every cell: Point {
        every plane in 0..2 {
          is_done = 2 * cell.y + plane < planes or (2 * cell.y + plane == planes and cell.z < z)
          if paste.overlap.has(cell)
              and turned.wants(cell)
              and is_done
              and after.get(paste.offset(plane, cell) - at) is some(byte) {
            byte == turned.building.byte(plane, cell)
          }
        }
      })
        and every i, byte in after {
          byte == before[i] or any cell: Point {
            any plane in 0..2 {
              paste.overlap.has(cell) and turned.wants(cell) and paste.offset(plane, cell) == at + i
            }
          }
        }
    }
}

// The same, for just one row.
spec fn has_stamped_row(
  paste: Paste,
  turned: Layers,
  at: Int,
  before: [u8],
  after: [u8],
  y: Int,
  plane: Int,
  z: Int,
) -> Bool {
  after.size == before.size
    and if turned.are_for(paste) {
      (every cell: Point {
        if paste.overlap.has(cell)
            and turned.wants(cell)
            and cell.y == y
            and cell.z == z
            and after.get(paste.offset(plane, cell) - at) is some(byte) {
          byte == turned.building.byte(plane, cell)
        }
      })
        and every i, byte in after {
          byte == before[i] or any cell: Point {
            paste.overlap.has(cell)
              and turned.wants(cell)
              and cell.y == y
              and cell.z == z
              and paste.offset(plane, cell) == at + i
          }
        }
    }
}

proof fn one_more_row(
  paste: Paste,
  turned: Layers,
  at: Int,
  start: [u8],
  before: [u8],
  after: [u8],
  y: Int,
  plane: Int,
  z: Int,
) {
  require 0 <= plane < 2, has_stamped(paste, turned, at, start, before, 2 * y + plane, z)
  require has_stamped_row(paste, turned, at, before, after, y, plane, z)

  claim has_stamped(paste, turned, at, start, after, 2 * y + plane, z + 1)

  prove every a: Point {
    every b: Point {
      every other in 0..2 {
        if paste.overlap.has(a)
            and paste.overlap.has(b)
            and paste.offset(other, a) == paste.offset(plane, b) {
          a == b and other == plane
        }
      }
    }
  } by {
    first = a.plus(paste.at)
    second = b.plus(paste.at)
    geometry.numbers_differ(
      paste.inputs.map.extent,
      Point { ..first, y: 2 * first.y + other },
      Point { ..second, y: 2 * second.y + plane },
    )
  }
}

proof fn layers_rise(paste: Paste, plane: Int, cell: Point, y: Int) {
  require paste.overlap.has(cell), 0 <= plane < 2

  claim (paste.offset(plane, cell) < start_of(paste, y)) == (cell.y < y)

  under = cell.plus(paste.at)
  geometry.numbers_rise(
    paste.inputs.map.extent,
    under.x,
    2 * under.y + plane,
    under.z,
    0,
    2 * (y + paste.at.y),
    0,
  )
}

proof fn other_layers_miss(paste: Paste, at: Int, size: Int, first: Int, end: Int) {
  require start_of(paste, first) <= at, at + size <= start_of(paste, end)

  claim every cell: Point {
    every plane in 0..2 {
      if paste.overlap.has(cell) and at <= paste.offset(plane, cell) < at + size {
        first <= cell.y < end
      }
    }
  } by {
    layers_rise(paste, plane, cell, first)
  }
}

proof fn cells_are_in_its_layers(stretch: Stretch, paste: Paste) {
  require stretch.has_its_layers(paste)

  claim every cell: Point {
    every plane in 0..2 {
      if paste.overlap.has(cell)
          and stretch.bytes.from <= paste.offset(plane, cell) < stretch.bytes.to {
        stretch.layers.has(cell.y)
      }
    }
  } by {
    layers_rise(paste, plane, cell, stretch.layers.from)
    layers_rise(paste, plane, cell, stretch.layers.to)
    layers_rise(paste, plane, cell, paste.overlap.y.from)
  }
}

proof fn is_in_a_stretch(stretches: [Stretch], at: Int) {
  claim first_writes(stretches, at) == 0
    or any stretch in stretches { stretch.bytes.from <= at < stretch.bytes.to }
}

// Rows of `length` bytes start `width` apart, from `first` on. Only these reach into `0..size`.
proof fn row_reaches(first: Int, length: Int, width: Int, size: Int, row: Int) {
  require width > 0

  claim if first + row * width + length > 0 { row > (-first - length).floor_div(width) }
  claim if first + row * width < size { row < (size - first).ceil_div(width) }
}
