// The lemmas and terms that the proofs in slab.stet need.
part of slab

proof fn one_more_plane(
  was: Slab,
  now: Slab,
  contents: [u8],
  y: Int,
  plane: Int,
  first: Int,
  start: Int,
) {
  spec (width, depth) = (now.before.width, now.before.depth)
  spec done = (y - now.layers.from) * now.planes_per_layer + plane

  require have_one_shape(was, now)
  require now.layers.has(y), 0 <= plane < now.planes_per_layer
  require first == done * width * depth, start == grid.header_size + (2 * y + plane) * width * depth
  require 0 <= first,
    first + width * depth <= now.bytes.size,
    every i in 0..first { now.bytes[i] == was.bytes[i] }
  require was.has_turned(contents, done),
    is_turned(
      now.bytes[first..][..width * depth],
      contents,
      start,
      now.before,
      now.orientation,
      depth,
    )

  claim now.has_turned(contents, done + 1)

  after = now.orientation.extent(now.before)
  prove every cell: Point {
    every other in 0..now.planes_per_layer {
      if now.has(cell) and (cell.y - now.layers.from) * now.planes_per_layer + other < done {
        now.byte(other, cell) == was.byte(other, cell)
      }
    }
  } by {
    geometry.numbers_rise(
      after,
      cell.x,
      (cell.y - now.layers.from) * now.planes_per_layer + other,
      cell.z,
      0,
      done,
      0,
    )
  }

  prove every cell: Point {
    if now.has(cell) and cell.y == y {
      now.byte(plane, cell)
        == grid.byte_in(contents, now.before, plane, now.orientation.origin(cell, now.before))
    }
  } by {
    origin = now.orientation.origin(cell, now.before)
    turned = now.bytes[first..][..width * depth]
    prove 0 <= cell.z * after.width + cell.x < width * depth
    prove planes.turned_byte(turned, width, depth, now.orientation, origin.x, origin.z)
      == now.byte(plane, cell)
  }
}

spec fn have_one_shape(a: Slab, b: Slab) -> Bool {
  a.before == b.before
    and a.orientation == b.orientation
    and a.layers == b.layers
    and a.planes_per_layer == b.planes_per_layer
    and a.bytes.size == b.bytes.size
}

proof fn one_more_layer(start: Slab, was: Slab, now: Slab, known: Traits, y: Int, first: Int) {
  spec area = now.before.width * now.before.depth

  require have_one_shape(was, now), now.planes_per_layer == 2, now.layers.has(y)
  require first == (y - now.layers.from) * 2 * area, 0 <= first, first + 2 * area <= now.bytes.size
  require every i in 0..now.bytes.size {
    first + area <= i < first + 2 * area or now.bytes[i] == was.bytes[i]
  }

  require known.has_recoded(
    was.bytes[first..first + area],
    was.bytes[first + area..first + 2 * area],
    now.bytes[first + area..first + 2 * area],
    area,
  )
  require was.has_recoded(start, known, y)

  claim now.has_recoded(start, known, y + 1)

  after = now.orientation.extent(now.before)
  prove every cell: Point {
    if now.has(cell) {
      now.block(cell) == if cell.y == y { known.recoded(was.block(cell)) } else { was.block(cell) }
    }
  } by {
    at = cell.z * after.width + cell.x
    prove 0 <= at < area
    layer = (cell.y - now.layers.from) * 2
    prove after.number(cell.x, layer, cell.z) == layer * area + at
    prove after.number(cell.x, layer + 1, cell.z) == layer * area + area + at
  }
}

// `put` picks just the byte that the cell with this number has in the `chosen` plane.
proof fn place_in_slab(slab: Slab, point: Point, plane: Int, chosen: Int, cell: Int) {
  spec after = slab.orientation.extent(slab.before)
  spec area = slab.before.width * slab.before.depth

  require cell >= 0, 0 <= plane < slab.planes_per_layer, 0 <= chosen < slab.planes_per_layer

  claim if slab.has(point) {
    layer = (point.y - slab.layers.from) * slab.planes_per_layer + plane
    (plane == chosen and after.number(point.x, point.y, point.z) == cell)
      == (slab.layers.from <= cell / area < slab.layers.to
        and after.number(point.x, layer, point.z)
          == ((cell / area - slab.layers.from) * slab.planes_per_layer + chosen) * area
            + cell % area)
  }

  if slab.has(point) {
    layer = (point.y - slab.layers.from) * slab.planes_per_layer + plane
    at = point.z * after.width + point.x
    index_splits(point.y, at, area)
    index_splits(layer, at, area)
    if cell / area >= slab.layers.from {
      index_splits(
        (cell / area - slab.layers.from) * slab.planes_per_layer + chosen,
        cell % area,
        area,
      )
    }
  }
}

// The first `rows` rows of the plane at `start` in the file are in their places in `turned`.
spec fn is_turned(
  turned: [u8],
  contents: [u8],
  start: Int,
  before: Extent,
  orientation: Orientation,
  rows: Int,
) -> Bool {
  every z in 0..before.depth {
    every x in 0..before.width {
      if z < rows {
        contents.get(start + z * before.width + x)
          == planes.turned_byte(turned, before.width, before.depth, orientation, x, z)
      }
    }
  }
}
