// Copies the map's file a piece at a time, and carries out a paste's plan on the way.
import ./blend
import ./draft { Draft }
import ./geometry { Point, Span }
import ./grid
import ./placing { Layers, Paste }
import ./planning { Plan }

// One core's job. `layers` is those of the building that fall in these bytes of the file.
pub data Stretch { bytes: Span, layers: Span = Span { from: 0, to: 0 }, is_written: Bool = false }

// How many of these stretches are the first to write this byte of the file.
spec fn first_writes(stretches: [Stretch], at: Int) -> Int {
  stretches.sum(stretch => if stretch.is_written { 0 } else { stretch.bytes.times(at) })
}

// These include the header.
pub fn stretches_below(paste: Paste) -> List<Stretch> {
  claim every at: Int { first_writes(result, at) == bytes_below(paste).times(at) }

  plain_stretches(paste, bytes_below(paste))
}

fn bytes_below(paste: Paste) -> Span {
  Span { from: 0, to: layer_offset(paste, paste.overlap.y.from) }
}

// What's left to copy once the layers below the building have been.
pub fn later_stretches(paste: Paste, plan: Plan) -> List<Stretch> {
  // With those below, they write each byte of the map once. Only `is_written` goes over one again.
  claim every at: Int {
    bytes_below(paste).times(at) + first_writes(result, at)
      == if 0 <= at < paste.map().size() { 1 } else { 0 }
  }

  // An object that's removed may reach down into what has been written already.
  var stretches = stretches_below(paste)
    .filter(stretch => removes_any(paste, plan, stretch.bytes))
    .map(stretch => Stretch { ..stretch, is_written: true })
  prove every at: Int { first_writes(stretches, at) == 0 }
  stretches.append(stretches_beside(paste))
  above = Span { from: layer_offset(paste, paste.overlap.y.to), to: paste.map().size() }
  stretches.append(plain_stretches(paste, above))
  stretches
}

// Where the map's file has the layer that this one of the building lands in. A building that misses
// the map counts as being over it.
fn layer_offset(paste: Paste, y: Size) -> Size {
  if paste.overlap.y.size() == 0 { return paste.map().size() }
  grid.layer_offset(paste.map().extent, y + paste.at.y)
}

fn plain_stretches(paste: Paste, bytes: Span) -> List<Stretch> {
  claim every at: Int { first_writes(result, at) == bytes.times(at) }

  bytes.pieces(paste.sizes.job_bytes).map(piece => Stretch { bytes: piece })
}

// A large layer of the map is shared among cores only if that's worth each of them turning the
// building's layer for itself. This is how many times larger a share has to be.
const least_share = 16

fn stretches_beside(paste: Paste) -> List<Stretch> {
  spec start = layer_offset(paste, paste.overlap.y.from)
  claim every at: Int {
    first_writes(result, at)
      == if start <= at < layer_offset(paste, paste.overlap.y.to) { 1 } else { 0 }
  }

  layer_bytes = 2 * paste.map().extent.area()
  height = (paste.sizes.job_bytes / layer_bytes).clamp(1, paste.batch_height)
  share = max(paste.sizes.job_bytes, least_share * paste.extent.area())
  var stretches = List<Stretch>(), y = paste.overlap.y.from
  while y < paste.overlap.y.to {
    invariant paste.overlap.y.from <= y <= paste.overlap.y.to and start <= layer_offset(paste, y)
    invariant every at: Int {
      first_writes(stretches, at) == if start <= at < layer_offset(paste, y) { 1 } else { 0 }
    }

    layers = Span { from: y, to: min(y + height, paste.overlap.y.to) }
    bytes = Span { from: layer_offset(paste, layers.from), to: layer_offset(paste, layers.to) }
    shares = bytes.pieces(share).map(piece => Stretch { bytes: piece, layers })
    prove every at: Int { first_writes(shares, at) == bytes.times(at) }
    stretches.append(shares)
    y = layers.to
  }

  stretches
}

pub type Copier { turned: Layers, piece: List<u8> = [] }

pub fn Copier.new(paste: Paste) -> Copier { Copier { turned: paste.new_layers() } }

pub fn Copier.copy_stretch(edit self, paste: Paste, plan: Plan, stretch: Stretch, out: Draft) {
  // It gives the draft each of the stretch's bytes and no others, and `write` is given none twice.
  claim if succeeds {
    every at in stretch.bytes.from..stretch.bytes.to { has_given(at) }
  }

  claim before Draft.write(_, at, piece) {
    not stretch.is_written
      and stretch.bytes.from <= at
      and at + piece.size <= stretch.bytes.to
      and every Draft.write(_, earlier, bytes) returned _ { earlier + bytes.size <= at }
  }

  if stretch.layers.size() > 0 { prepare(paste, plan, stretch.layers, edit @turned) }
  step = paste.sizes.piece_bytes
  var at = stretch.bytes.from
  while at < stretch.bytes.to {
    invariant stretch.bytes.from <= at <= stretch.bytes.to
    invariant every done in stretch.bytes.from..at { has_given(done) }
    invariant every Draft.write(_, earlier, bytes) returned _ { earlier + bytes.size <= at }

    // Pieces end where the system's pages do.
    size = min(step - at % step, stretch.bytes.to - at)
    @piece.grow_to(size, 0)
    edit piece = @piece[..size]
    paste.map().read(at, edit piece)
    clear_removed(paste, plan, at, edit piece)
    if stretch.layers.size() > 0 { stamp(paste, @turned, at, edit piece) }
    if stretch.is_written { out.overwrite(at, piece) } else { out.write(at, piece) }
    at += size
  }
}

spec fn has_given(offset: Int) -> Bool {
  (any Draft.write(_, at, piece) returned _ { at <= offset < at + piece.size })
    or any Draft.overwrite(_, at, piece) returned _ { at <= offset < at + piece.size }
}

// Loads these layers of the building, so that just the cells that are to be pasted are wanted.
fn prepare(paste: Paste, plan: Plan, layers: Span, edit turned: Layers) {
  turned.load(paste, layers)
  turned.building.recode(paste.traits, (_, _) => {})
  height = paste.batch_height
  for notes in plan.inside[layers.from / height..layers.to.ceil_div(height)] {
    for note in notes {
      if note.reason is not :removed { turned.leave_out(note.cell) }
    }
  }

  area = paste.extent.area()
  for cell in between(plan.parts_left_out, layers.from * area, layers.to * area) {
    turned.leave_out(cell)
  }
}

fn between(sorted: [Size], from: Int, to: Int) -> [Size] {
  proved require planning.is_in_order(sorted)

  claim every each: Size { result.has(each) == (sorted.has(each) and from <= each < to) }

  sorted[sorted.partition_point(each => each < from)..sorted.partition_point(each => each < to)]
}

fn removes_any(paste: Paste, plan: Plan, bytes: Span) -> Bool {
  [0, paste.map().extent.area()].any(
    shift => not between(plan.removed, bytes.from - shift, bytes.to - shift).is_empty()
  )
}

// `piece` is the bytes of the map's file from `at` on.
fn clear_removed(paste: Paste, plan: Plan, at: Size, edit piece: [u8]) {
  for shift in [0, paste.map().extent.area()] {
    for offset in between(plan.removed, at - shift, at - shift + piece.size) {
      piece[offset + shift - at] = 0
    }
  }
}

// Copies the wanted cells of `turned` that fall in `piece`, which may begin and end anywhere.
fn stamp(paste: Paste, turned: Layers, at: Size, edit piece: [u8]) {
  map = paste.map().extent
  xs = paste.overlap.x
  zs = paste.overlap.z
  for map_y in grid.layer_at(map, at)..=grid.layer_at(map, at + piece.size - 1) {
    y = map_y - paste.at.y
    corner = paste.offset_under(Point { x: xs.from, y, z: zs.from }) - at
    for plane in 0..2 {
      // Where the plane's first row starts, counting from the start of the piece.
      first = corner + plane * map.area()
      first_row = max((-first - xs.size()).floor_div(map.width) + 1, 0)
      for row in first_row..min((piece.size - first).ceil_div(map.width), zs.size()) {
        start = first + row * map.width
        (from, to) = (max(start, 0), min(start + xs.size(), piece.size))
        run = turned.run(paste, Point { x: xs.from + from - start, y, z: zs.from + row }, to - from)
        blend.blend(run.mask, if plane == 0 { run.kinds } else { run.states }, edit piece[from..to])
      }
    }
  }
}
