// The third pass of a paste. It copies the map's file a piece at a time, and carries out the plan
// on the way.
import ../blend
import ../draft { Draft }
import ../geometry { Point, Span }
import ../grid
import ../listing { any_list_replaced, explain }
import ./planning { Plan }
import ./setup { Contents, Layers, Paste }
import ./stand_in { StandIn }

part proofs/writing

// One core's job. `layers` includes those of the building that fall in these bytes of the file.
pub data Stretch { bytes: Span, layers: Span = Span { from: 0, to: 0 }, is_written: Bool = false }

// It has the layers of all the building's cells that fall in it.
pub spec fn Stretch.has_its_layers(self, paste: Paste) -> Bool {
  ys = paste.overlap.y
  if @layers.size() == 0 {
    ys.size() == 0 or @bytes.to <= start_of(paste, ys.from) or @bytes.from >= start_of(paste, ys.to)
  } else {
    start_of(paste, @layers.from) <= @bytes.from and @bytes.to <= start_of(paste, @layers.to)
  }
}

spec fn start_of(paste: Paste, y: Int) -> Int {
  grid.header_size + paste.inputs.map.extent.number(0, 2 * (y + paste.at.y), 0)
}

// How many of these stretches are the first to write this byte of the file.
spec fn first_writes(stretches: [Stretch], at: Int) -> Int {
  stretches.sum(stretch => if stretch.is_written { 0 } else { stretch.bytes.times(at) })
}

// These include the header.
pub fn stretches_below(paste: Paste) -> List<Stretch> {
  claim every stretch in result { stretch.has_its_layers(paste) }
  claim every at: Int { first_writes(result, at) == bytes_below(paste).times(at) }

  plain_stretches(paste, bytes_below(paste))
}

fn bytes_below(paste: Paste) -> Span {
  Span { from: 0, to: layer_offset(paste, paste.overlap.y.from) }
}

// What's left to copy once the layers below the building have been.
pub fn later_stretches(paste: Paste, plan: Plan) -> List<Stretch> {
  // With those below, they write each byte of the map once. Only `is_written` goes over one again.
  claim every at: Int {
    bytes_below(paste).times(at) + first_writes(result, at)
      == if 0 <= at < paste.map().size() { 1 } else { 0 }
  }

  claim every stretch in result { stretch.has_its_layers(paste) }
  claim every at in 0..bytes_below(paste).to {
    if plan.removes(paste, at) {
      any stretch in result { stretch.is_written and stretch.bytes.has(at) }
    }
  }

  var stretches = stretches_again(paste, plan)
  stretches.append(stretches_beside(paste))
  above = Span { from: layer_offset(paste, paste.overlap.y.to), to: paste.map().size() }
  stretches.append(plain_stretches(paste, above))
  stretches
}

// An object that's removed may reach down into what has been written already.
fn stretches_again(paste: Paste, plan: Plan) -> List<Stretch> {
  claim every stretch in result { stretch.is_written and stretch.has_its_layers(paste) }
  claim every at in 0..bytes_below(paste).to {
    if plan.removes(paste, at) {
      any stretch in result { stretch.bytes.has(at) }
    }
  }

  below = stretches_below(paste)
  prove every at in 0..bytes_below(paste).to {
    any stretch in below { stretch.bytes.has(at) }
  } by {
    is_in_a_stretch(below, at)
  }

  var again = List<Stretch>()
  for done, stretch in below {
    invariant every i in 0..done {
      every at in below[i].bytes.from..below[i].bytes.to {
        if plan.removes(paste, at) {
          any each in again { each.bytes.has(at) }
        }
      }
    }

    if removes_any(paste, plan, stretch.bytes) {
      again.push(Stretch { ..stretch, is_written: true })
    }
  }

  again
}

// Where the map's file has the layer that this one of the building lands in. A building that misses
// the map counts as being over it.
fn layer_offset(paste: Paste, y: Size) -> Size {
  if paste.overlap.y.size() == 0 { return paste.map().size() }
  grid.layer_offset(paste.map().extent, y + paste.at.y)
}

fn plain_stretches(paste: Paste, bytes: Span) -> List<Stretch> {
  claim every stretch in result {
    stretch.layers.size() == 0 and bytes.from <= stretch.bytes.from and stretch.bytes.to <= bytes.to
  }

  claim every at: Int { first_writes(result, at) == bytes.times(at) }

  bytes.pieces(paste.sizes.job_bytes).map(piece => Stretch { bytes: piece })
}

// A large layer of the map is shared among cores only if that's worth each of them turning the
// building's layer for itself. This is how many times larger a share has to be.
const least_share = 16

// The stretches of one batch all have its layers, so a core prepares those once. That goes through
// all of the batch's notes, and there may be millions.
fn stretches_beside(paste: Paste) -> List<Stretch> {
  spec start = layer_offset(paste, paste.overlap.y.from)
  claim every at: Int {
    first_writes(result, at)
      == if start <= at < layer_offset(paste, paste.overlap.y.to) { 1 } else { 0 }
  }

  claim every stretch in result { stretch.has_its_layers(paste) }

  height = paste.batch_height
  share = max(paste.sizes.job_bytes, least_share * paste.extent.area())
  var stretches = List<Stretch>(), y = paste.overlap.y.from
  while y < paste.overlap.y.to {
    invariant paste.overlap.y.from <= y <= paste.overlap.y.to and start <= layer_offset(paste, y)

    layers = Span { from: y, to: min(y + height - y % height, paste.overlap.y.to) }
    bytes = Span { from: layer_offset(paste, layers.from), to: layer_offset(paste, layers.to) }
    shares = bytes.pieces(share).map(piece => Stretch { bytes: piece, layers })
    prove every at: Int { first_writes(shares, at) == bytes.times(at) }
    stretches.append(shares)
    y = layers.to
  }

  stretches
}

// It keeps the layers that it last prepared, so all of its stretches have to be of one plan.
pub type Writer { turned: Layers, piece: List<u8> = [] }

pub spec fn Writer.is_for(self, paste: Paste) -> Bool { @turned.are_for(paste) }

pub spec fn Writer.has_kept(self, paste: Paste, plan: Plan, files: Contents) -> Bool {
  are_prepared(@turned, paste, plan, files, @turned.building.layers)
}

pub fn Writer.new(paste: Paste) -> Writer {
  claim result.is_for(paste)
  claim every plan: Plan {
    every files: Contents { result.has_kept(paste, plan, files) }
  }

  Writer { turned: paste.new_layers() }
}

// `piece` is what the new map should have from `at` on. Each cell that's pasted has the building's
// block with its new code, and each that's replaced has the stand-in. Every other byte is the old
// map's, or 0 where a block is removed.
pub spec fn is_new_map(paste: Paste, plan: Plan, files: Contents, at: Int, piece: [u8]) -> Bool {
  (every cell: Point {
    every plane in 0..2 {
      if paste.overlap.has(cell)
          and plan.new_block(paste, files, cell) is some(block)
          and piece.get(paste.offset(plane, cell) - at) is some(byte) {
        byte == if plane == 0 { block.kind } else { block.state }
      }
    }
  })
    and every i, byte in piece {
      (any cell: Point {
        any plane in 0..2 {
          plan.writes(paste, files, cell) and paste.offset(plane, cell) == at + i
        }
      }) or if plan.removes(paste, at + i) { byte == 0 } else { files.map.get(at + i) == byte }
    }
}

// A block of the map that's unknown, or of a kind that may not be overwritten, keeps both of its
// bytes, unless it's removed.
pub proof fn protected_blocks_are_kept(
  paste: Paste,
  plan: Plan,
  files: Contents,
  at: Int,
  piece: [u8],
  place: Point,
  plane: Int,
) {
  spec map = paste.inputs.map.extent
  spec offset = grid.header_size + map.number(place.x, 2 * place.y + plane, place.z)
  spec block = grid.block_in(files.map, map, place)

  require every cell: Point {
    if paste.extent.has(cell) {
      plan.keeps_the_rules(paste, files, cell) and plan.replaces_rightly(paste, files, cell)
    }
  }

  require is_new_map(paste, plan, files, at, piece), at <= offset < at + piece.size
  require map.has(place), 0 <= plane < 2
  require not paste.over.has(block.kind) or paste.map_traits.is_unknown(block)

  claim plan.removes(paste, offset)
    or piece[offset - at] == grid.byte_in(files.map, map, plane, place)

  prove every cell: Point {
    every other in 0..2 {
      if plan.writes(paste, files, cell) { paste.offset(other, cell) != offset }
    }
  } by {
    under = cell.plus(paste.at)
    geometry.numbers_differ(
      map,
      Point { ..under, y: 2 * under.y + other },
      Point { ..place, y: 2 * place.y + plane },
    )
  }
}

// A cell that's listed as replaced has both of the stand-in's bytes in the new map. What's written
// for any other cell is the building's own block.
pub proof fn stand_ins_are_where_they_are_listed(
  paste: Paste,
  plan: Plan,
  files: Contents,
  at: Int,
  piece: [u8],
  cell: Point,
  plane: Int,
) {
  spec number = paste.extent.number(cell.x, cell.y, cell.z)

  require paste.extent.has(cell), 0 <= plane < 2
  require plan.lists_the_replaced(paste), plan.replaces_rightly(paste, files, cell)
  require is_new_map(paste, plan, files, at, piece)

  claim if any_list_replaced(plan.inside, number) or any_list_replaced(plan.outside, number) {
    paste.overlap.has(cell)
      and paste.stand_in is some(stand_in)
      and if piece.get(paste.offset(plane, cell) - at) is some(byte) {
        byte == if plane == 0 { stand_in.block.kind } else { stand_in.block.state }
      }
  } else if plan.writes(paste, files, cell) {
    plan.pastes(paste, files, cell)
      and plan.new_block(paste, files, cell) == paste.traits.recoded(paste.block(files, cell))
  } else {
    not plan.pastes(paste, files, cell)
  }
}

pub fn Writer.write_stretch(edit self, paste: Paste, plan: Plan, stretch: Stretch, out: Draft) {
  // It gives the draft each of the stretch's bytes and no others, and `write` is given none twice.
  claim if succeeds {
    every at in stretch.bytes.from..stretch.bytes.to { has_given(at) }
  }

  claim before Draft.write(_, at, piece) {
    not stretch.is_written
      and stretch.bytes.from <= at
      and at + piece.size <= stretch.bytes.to
      and every Draft.write(_, earlier, bytes) returned _ { earlier + bytes.size <= at }
  }

  // What it gives is the new map.
  spec is_sound = (old self).is_for(paste) and stretch.has_its_layers(paste)
  claim if succeeds and is_sound { @is_for(paste) }
  claim every files: Contents {
    if succeeds and is_sound and paste.has_read(files) and (old self).has_kept(paste, plan, files) {
      @has_kept(paste, plan, files)
    }
  }

  claim before give(_, _, at, piece) {
    every files: Contents {
      if is_sound and paste.has_read(files) and (old self).has_kept(paste, plan, files) {
        is_new_map(paste, plan, files, at, piece)
      }
    }
  }

  if stretch.layers.size() > 0 and stretch.layers != @turned.building.layers {
    prepare(paste, plan, stretch.layers, edit @turned)
  }

  step = paste.sizes.piece_bytes
  var at = stretch.bytes.from
  while at < stretch.bytes.to {
    // Pieces end where the system's pages do.
    size = min(step - at % step, stretch.bytes.to - at)
    @piece.grow_to(size, 0)
    edit piece = @piece[..size]
    make_piece(paste, plan, stretch, @turned, at, edit piece)
    give(out, stretch, at, piece)
    at += size
  }
}

inline fn give(out: Draft, stretch: Stretch, at: Size, piece: [u8]) {
  if stretch.is_written { out.overwrite(at, piece) } else { out.write(at, piece) }
}

spec fn has_given(offset: Int) -> Bool {
  (any Draft.write(_, at, piece) returned _ { at <= offset < at + piece.size })
    or any Draft.overwrite(_, at, piece) returned _ { at <= offset < at + piece.size }
}

fn make_piece(
  paste: Paste,
  plan: Plan,
  stretch: Stretch,
  turned: Layers,
  at: Size,
  edit piece: [u8],
) {
  require piece.size > 0, stretch.bytes.from <= at, at + piece.size <= stretch.bytes.to

  claim every files: Contents {
    if succeeds
        and paste.has_read(files)
        and turned.are_for(paste)
        and stretch.has_its_layers(paste)
        and (stretch.layers.size() == 0
          or are_prepared(turned, paste, plan, files, stretch.layers)) {
      is_new_map(paste, plan, files, at, piece)
    }
  }

  paste.map().read(at, edit piece)
  clear_removed(paste, plan, at, edit piece)
  if stretch.layers.size() > 0 { stamp(paste, turned, at, edit piece) }
  proof if stretch.has_its_layers(paste) { cells_are_in_its_layers(stretch, paste) }
}

// In these layers, just the cells that the plan pastes or replaces are wanted, with their new
// blocks.
spec fn are_prepared(
  turned: Layers,
  paste: Paste,
  plan: Plan,
  files: Contents,
  layers: Span,
) -> Bool {
  every cell: Point {
    if paste.extent.has(cell) and layers.has(cell.y) {
      plan.new_block(paste, files, cell)
        == if turned.wants(cell) { turned.building.block(cell) } else { none }
    }
  }
}

fn prepare(paste: Paste, plan: Plan, layers: Span, edit turned: Layers) {
  claim if succeeds and (old turned).are_for(paste) { turned.are_for(paste) }
  claim every files: Contents {
    if succeeds and (old turned).are_for(paste) and paste.has_read(files) {
      are_prepared(turned, paste, plan, files, layers)
    }
  }

  turned.load(paste, layers)
  spec loaded = turned
  turned.building.recode(paste.traits, (_, _) => {})
  spec recoded = turned
  prove if loaded.are_for(paste) {
    recoded.are_for(paste) and every cell: Point {
      if paste.extent.has(cell) and layers.has(cell.y) {
        recoded.wants(cell) == loaded.wants(cell)
          and recoded.building.block(cell) == paste.traits.recoded(loaded.building.block(cell))
      }
    }
  }

  area = paste.extent.area()
  parts = between(plan.parts_left_out, layers.from * area, layers.to * area)
  spec var gone: List<Size> = []
  for cell in parts {
    turned.leave_out(paste, cell)
    spec gone = gone + [cell]
  }

  // An object's notes may go on past their batch, but its cells were among the parts.
  height = paste.batch_height
  batch_cells = height * area
  for batch in layers.from / height..layers.to.ceil_div(height) {
    invariant lacks_just(turned, recoded, paste, gone)
    invariant every cell: Size {
      gone.has(cell)
        == (parts.has(cell)
          or (layers.from / height <= cell / batch_cells < batch
            and is_noted(plan, cell / batch_cells, cell)))
    }

    spec before = gone
    for done, note in plan.inside[batch] {
      invariant every cell: Size {
        gone.has(cell)
          == (before.has(cell)
            or (cell / batch_cells == batch and explain(plan.inside[batch][..done], cell)))
      }

      if note.reason is not :removed
          and batch * batch_cells <= note.cell < (batch + 1) * batch_cells {
        turned.leave_out(paste, note.cell)
        spec gone = gone + [note.cell]
      }
    }
  }

  prove every cell: Point {
    if paste.extent.has(cell) and layers.has(cell.y) {
      (any each in gone { each == paste.extent.number(cell.x, cell.y, cell.z) })
        == plan.leaves_out(paste, cell)
    }
  } by {
    setup.is_in_its_batch(paste, cell)
    geometry.numbers_rise(paste.extent, cell.x, cell.y, cell.z, 0, layers.from, 0)
    geometry.numbers_rise(paste.extent, cell.x, cell.y, cell.z, 0, layers.to, 0)
    prove layers.from / height <= cell.y / height < layers.to.ceil_div(height)
  }

  if paste.stand_in is some(stand_in) { put_stand_ins(paste, plan, stand_in, edit turned) }
}

fn put_stand_ins(paste: Paste, plan: Plan, stand_in: StandIn, edit turned: Layers) {
  claim turned.building.layers == (old turned).building.layers
  claim has_put(turned, old turned, paste, plan.replaced, stand_in.block)

  layers = turned.building.layers
  area = paste.extent.area()
  cells = between(plan.replaced, layers.from * area, layers.to * area)
  for done, cell in cells {
    invariant has_put(turned, old turned, paste, cells[..done], stand_in.block)

    turned.put(paste, cell, stand_in.block)
  }

  prove every cell: Point {
    if paste.extent.has(cell) and layers.has(cell.y) {
      (any each in cells { each == paste.extent.number(cell.x, cell.y, cell.z) })
        == plan.replaces(paste, cell)
    }
  }
}

fn between(sorted: [Size], from: Int, to: Int) -> [Size] {
  proved require planning.is_in_order(sorted)

  claim every each: Size { result.has(each) == (sorted.has(each) and from <= each < to) }

  sorted[sorted.partition_point(each => each < from)..sorted.partition_point(each => each < to)]
}

fn removes_any(paste: Paste, plan: Plan, bytes: Span) -> Bool {
  claim every at in bytes.from..bytes.to {
    if plan.removes(paste, at) { result }
  }

  area = paste.map().extent.area()
  not between(plan.removed, bytes.from, bytes.to).is_empty()
    or not between(plan.removed, bytes.from - area, bytes.to - area).is_empty()
}

// `piece` is the bytes of the map's file from `at` on.
fn clear_removed(paste: Paste, plan: Plan, at: Size, edit piece: [u8]) {
  claim if succeeds {
    every i, byte in piece {
      byte == if plan.removes(paste, at + i) { 0 } else { (old piece)[i] }
    }
  }

  // No proof says which objects of the map are removed, so this makes sure that they may be.
  kinds = between(plan.removed, at, at + piece.size)
  if kinds.any(offset => not paste.over.has(piece[offset - at])) {
    paste.map().check_unchanged()
    panic("only a kind that may be overwritten is removed")
  }

  clear(kinds, at, edit piece)
  shifted = at - paste.map().extent.area()
  clear(between(plan.removed, shifted, shifted + piece.size), shifted, edit piece)
}

fn clear(offsets: [Size], at: Int, edit piece: [u8]) {
  claim every i, byte in piece {
    byte == if (any offset in offsets { offset == at + i }) { 0 } else { (old piece)[i] }
  }

  for offset in offsets { piece[offset - at] = 0 }
}

// Copies the wanted cells of `turned` that fall in `piece`, which may begin and end anywhere.
fn stamp(paste: Paste, turned: Layers, at: Size, edit piece: [u8]) {
  require piece.size > 0

  claim has_stamped(paste, turned, at, old piece, piece, 2 * paste.extent.height, 0)

  map = paste.map().extent
  first = grid.layer_at(map, at) - paste.at.y
  end = grid.layer_at(map, at + piece.size - 1) + 1 - paste.at.y
  proof other_layers_miss(paste, at, piece.size, first, end)
  for y in first..end {
    stamp_plane(paste, turned, y, 0, at, edit piece, proof_only(old piece))
    stamp_plane(paste, turned, y, 1, at, edit piece, proof_only(old piece))
  }
}

inline fn stamp_plane(
  paste: Paste,
  turned: Layers,
  y: Size,
  plane: Size,
  at: Size,
  edit piece: [u8],
  _start: ProofOnly<List<u8>>,
) {
  require plane < 2, paste.overlap.y.has(y)

  proved require has_stamped(paste, turned, at, _start, piece, 2 * y + plane, 0)
  claim has_stamped(paste, turned, at, _start, piece, 2 * y + plane + 1, 0)

  map = paste.map().extent
  xs = paste.overlap.x
  zs = paste.overlap.z

  // Where the plane's first row starts, counting from the start of the piece.
  first = paste.offset_under(Point { x: xs.from, y, z: zs.from }) + plane * map.area() - at
  first_row = max((-first - xs.size()).floor_div(map.width) + 1, 0)
  end_row = min((piece.size - first).ceil_div(map.width), zs.size())
  prove every cell: Point {
    if paste.overlap.has(cell) and cell.y == y {
      paste.offset(plane, cell) - at == first + (cell.z - zs.from) * map.width + cell.x - xs.from
    }
  }

  prove every cell: Point {
    if paste.overlap.has(cell)
        and cell.y == y
        and 0 <= paste.offset(plane, cell) - at < piece.size {
      first_row <= cell.z - zs.from < end_row
    }
  } by {
    row_reaches(first, xs.size(), map.width, piece.size, cell.z - zs.from)
  }

  for row in first_row..end_row {
    spec before = piece
    start = first + row * map.width
    (from, to) = (max(start, 0), min(start + xs.size(), piece.size))
    corner = Point { x: xs.from + from - start, y, z: zs.from + row }
    run = turned.run(paste, corner, to - from)
    blend.blend(run.mask, if plane == 0 { run.kinds } else { run.states }, edit piece[from..to])
    prove has_stamped_row(paste, turned, at, before, piece, y, plane, corner.z) by {
      prove every i in from..to {
        cell = Point { ..corner, x: corner.x + i - from }
        paste.overlap.has(cell)
          and paste.offset(plane, cell) == at + i
          and if turned.are_for(paste) { (run.mask[i - from] != 0) == turned.wants(cell) }
      }
    }

    proof one_more_row(paste, turned, at, _start, before, piece, y, plane, corner.z)
  }
}
