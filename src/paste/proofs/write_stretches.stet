// The lemmas about which cells fall in which bytes of the map's file.
part of write_stretches

proof fn layers_rise(paste: Paste, plane: Int, cell: Point, y: Int) {
  require paste.overlap.has(cell), 0 <= plane < 2

  claim (paste.offset(plane, cell) < start_of(paste, y)) == (cell.y < y)

  under = cell.plus(paste.at)
  geometry.numbers_rise(
    paste.inputs.map.extent,
    under.x,
    2 * under.y + plane,
    under.z,
    0,
    2 * (y + paste.at.y),
    0,
  )
}

pub proof fn other_layers_miss(paste: Paste, at: Int, size: Int, first: Int, end: Int) {
  require start_of(paste, first) <= at, at + size <= start_of(paste, end)

  claim every cell: Point {
    every plane in 0..2 {
      if paste.overlap.has(cell) and at <= paste.offset(plane, cell) < at + size {
        first <= cell.y < end
      }
    }
  } by {
    layers_rise(paste, plane, cell, first)
  }
}

pub proof fn cells_are_in_its_layers(stretch: Stretch, paste: Paste) {
  require stretch.has_its_layers(paste)

  claim every cell: Point {
    every plane in 0..2 {
      if paste.overlap.has(cell)
          and stretch.bytes.from <= paste.offset(plane, cell) < stretch.bytes.to {
        stretch.layers.has(cell.y)
      }
    }
  } by {
    layers_rise(paste, plane, cell, stretch.layers.from)
    layers_rise(paste, plane, cell, stretch.layers.to)
    layers_rise(paste, plane, cell, paste.overlap.y.from)
  }
}

proof fn is_in_a_stretch(stretches: [Stretch], at: Int) {
  claim first_writes(stretches, at) == 0
    or any stretch in stretches { stretch.bytes.from <= at < stretch.bytes.to }
}
