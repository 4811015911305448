// Makes one piece of the new map's file. It reads the old map's bytes, clears the blocks that are
// removed, and stamps the building's prepared layers on top.
import ../blend
import ../geometry { Point }
import ../grid
import ./guarantees { is_new_map }
import ./planning { Plan, between }
import ./setup { Contents, Layers, Paste }
import ./write_layers { are_prepared }
import ./write_stretches { Stretch, cells_are_in_its_layers, other_layers_miss }

part proofs/write_pieces

pub fn make_piece(
  paste: Paste,
  plan: Plan,
  stretch: Stretch,
  turned: Layers,
  at: Size,
  edit piece: [u8],
) {
  require piece.size > 0, stretch.bytes.from <= at, at + piece.size <= stretch.bytes.to

  claim every files: Contents {
    if succeeds
        and paste.has_read(files)
        and turned.are_for(paste)
        and stretch.has_its_layers(paste)
        and (stretch.layers.size() == 0
          or are_prepared(turned, paste, plan, files, stretch.layers)) {
      is_new_map(paste, plan, files, at, piece)
    }
  }

  paste.map().read(at, edit piece)
  clear_removed(paste, plan, at, edit piece)
  if stretch.layers.size() > 0 { stamp(paste, turned, at, edit piece) }
  proof if stretch.has_its_layers(paste) { cells_are_in_its_layers(stretch, paste) }
}

// `piece` is the bytes of the map's file from `at` on.
fn clear_removed(paste: Paste, plan: Plan, at: Size, edit piece: [u8]) {
  claim if succeeds {
    every i, byte in piece {
      byte == if plan.removes(paste, at + i) { 0 } else { (old piece)[i] }
    }
  }

  // No proof says which objects of the map are removed, so this makes sure that they may be.
  kinds = between(plan.removed, at, at + piece.size)
  if kinds.any(offset => not paste.over.has(piece[offset - at])) {
    paste.map().check_unchanged()
    panic("only a kind that may be overwritten is removed")
  }

  clear(kinds, at, edit piece)
  shifted = at - paste.map().extent.area()
  clear(between(plan.removed, shifted, shifted + piece.size), shifted, edit piece)
}

fn clear(offsets: [Size], at: Int, edit piece: [u8]) {
  claim every i, byte in piece {
    byte == if (any offset in offsets { offset == at + i }) { 0 } else { (old piece)[i] }
  }

  for offset in offsets { piece[offset - at] = 0 }
}

// Copies the wanted cells of `turned` that fall in `piece`, which may begin and end anywhere.
fn stamp(paste: Paste, turned: Layers, at: Size, edit piece: [u8]) {
  require piece.size > 0

  claim has_stamped(paste, turned, at, old piece, piece, 2 * paste.extent.height, 0)

  map = paste.map().extent
  first = grid.layer_at(map, at) - paste.at.y
  end = grid.layer_at(map, at + piece.size - 1) + 1 - paste.at.y
  proof other_layers_miss(paste, at, piece.size, first, end)
  for y in first..end {
    stamp_plane(paste, turned, y, 0, at, edit piece, proof_only(old piece))
    stamp_plane(paste, turned, y, 1, at, edit piece, proof_only(old piece))
  }
}

inline fn stamp_plane(
  paste: Paste,
  turned: Layers,
  y: Size,
  plane: Size,
  at: Size,
  edit piece: [u8],
  _start: ProofOnly<List<u8>>,
) {
  require plane < 2, paste.overlap.y.has(y)

  proved require has_stamped(paste, turned, at, _start, piece, 2 * y + plane, 0)
  claim has_stamped(paste, turned, at, _start, piece, 2 * y + plane + 1, 0)

  map = paste.map().extent
  xs = paste.overlap.x
  zs = paste.overlap.z

  // Where the plane's first row starts, counting from the start of the piece.
  first = paste.offset_under(Point { x: xs.from, y, z: zs.from }) + plane * map.area() - at
  first_row = max((-first - xs.size()).floor_div(map.width) + 1, 0)
  end_row = min((piece.size - first).ceil_div(map.width), zs.size())
  prove every cell: Point {
    if paste.overlap.has(cell) and cell.y == y {
      paste.offset(plane, cell) - at == first + (cell.z - zs.from) * map.width + cell.x - xs.from
    }
  }

  prove every cell: Point {
    if paste.overlap.has(cell)
        and cell.y == y
        and 0 <= paste.offset(plane, cell) - at < piece.size {
      first_row <= cell.z - zs.from < end_row
    }
  } by {
    row_reaches(first, xs.size(), map.width, piece.size, cell.z - zs.from)
  }

  for row in first_row..end_row {
    spec before = piece
    start = first + row * map.width
    (from, to) = (max(start, 0), min(start + xs.size(), piece.size))
    corner = Point { x: xs.from + from - start, y, z: zs.from + row }
    run = turned.run(paste, corner, to - from)
    blend.blend(run.mask, if plane == 0 { run.kinds } else { run.states }, edit piece[from..to])
    prove has_stamped_row(paste, turned, at, before, piece, y, plane, corner.z) by {
      prove every i in from..to {
        cell = Point { ..corner, x: corner.x + i - from }
        paste.overlap.has(cell)
          and paste.offset(plane, cell) == at + i
          and if turned.are_for(paste) { (run.mask[i - from] != 0) == turned.wants(cell) }
      }
    }

    proof one_more_row(paste, turned, at, _start, before, piece, y, plane, corner.z)
  }
}
