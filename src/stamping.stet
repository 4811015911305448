// The second pass of a paste, which carries out the plan on the bytes of the map's file.
import ./blend
import ./geometry { Point, Span }
import ./placing { Layers, Paste }
import ./planning { Plan }
import ./slab

// Loads these layers of the building, so that just the cells that are to be pasted are wanted.
pub fn prepare(paste: Paste, plan: Plan, layers: Span, edit turned: Layers) {
  turned.load(layers)
  turned.building.recode(paste.traits, (_, _) => {})
  height = slab.batch_height(paste.extent, paste.sizes)
  for notes in plan.inside[layers.from / height..layers.to.ceil_div(height)] {
    for note in notes {
      if note.reason is not :removed { turned.leave_out(note.cell) }
    }
  }

  area = paste.extent.area()
  for cell in between(plan.parts_left_out, layers.from * area, layers.to * area) {
    turned.leave_out(cell)
  }
}

fn between(sorted: [Size], from: Int, to: Int) -> [Size] {
  sorted[sorted.partition_point(each => each < from)..sorted.partition_point(each => each < to)]
}

// `piece` is the bytes of the map's file from `at` on.
pub fn clear_removed(paste: Paste, plan: Plan, at: Size, edit piece: [u8]) {
  for shift in [0, paste.map().extent.area()] {
    for offset in between(plan.removed, at - shift, at - shift + piece.size) {
      piece[offset + shift - at] = 0
    }
  }
}

// Copies the wanted cells of `turned` that fall in `piece`, which may begin and end anywhere.
pub fn stamp(paste: Paste, turned: Layers, at: Size, edit piece: [u8]) {
  map = paste.map().extent
  xs = paste.overlap.x
  zs = paste.overlap.z
  for y in turned.building.layers.from..turned.building.layers.to {
    corner = paste.offset_under(Point { x: xs.from, y, z: zs.from }) - at
    for plane in 0..2 {
      // Where the plane's first row starts, counting from the start of the piece.
      first = corner + plane * map.area()
      first_row = max((-first - xs.size()).floor_div(map.width) + 1, 0)
      for row in first_row..min((piece.size - first).ceil_div(map.width), zs.size()) {
        start = first + row * map.width
        (from, to) = (max(start, 0), min(start + xs.size(), piece.size))
        run = turned.run(
          y,
          (zs.from + row) * paste.extent.width + xs.from + from - start,
          to - from,
        )
        blend.blend(run.mask, if plane == 0 { run.kinds } else { run.states }, edit piece[from..to])
      }
    }
  }
}
