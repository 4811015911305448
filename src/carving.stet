// The second pass of `copy` and `erase`. It writes the output a piece at a time. `staying` has a
// note for each wanted block that isn't taken, in order.
import ./blend
import ./draft { Draft }
import ./geometry { Extent, Point, Span }
import ./grid
import ./listing { Note }
import ./selection { Selection, Windows }

pub type Action = copy | erase

// The size of the grid that it writes.
pub fn Action.extent(self, chosen: Selection) -> Extent {
  match self {
    :copy => chosen.box.extent
    :erase => chosen.map.extent
  }
}

pub type Carver { action: Action, rows: RowReader, piece: List<u8> = [] }

pub fn Carver.new(chosen: Selection, action: Action) -> Carver {
  Carver { action, rows: RowReader { windows: chosen.windows() } }
}

// Writes these bytes of the output, apart from any of its header.
pub fn Carver.write(edit self, chosen: Selection, staying: [Note], bytes: Span, out: Draft) {
  step = chosen.sizes.piece_bytes
  var at: Size = max(bytes.from, grid.header_size)
  while at < bytes.to {
    // Pieces end where the system's pages do.
    size = min(step - at % step, bytes.to - at)
    @piece.grow_to(size, 0)
    edit piece = @piece[..size]
    match @action {
      :copy => copy_piece(chosen, staying, edit @rows, at, edit piece)
      :erase => erase_piece(chosen, staying, edit @rows, at, edit piece)
    }

    out.write(at, piece)
    at += size
  }
}

// Some bytes of a grid's file that are all in one row: the kinds, in plane 0, or the states, in
// plane 1, of the cells from `start` on.
data Strip { start: Point, plane: Size, size: Size }

// The longest that begins at this offset.
inline fn Strip.at(extent: Extent, offset: Size, max_size: Size) -> Strip {
  place = extent.point(offset - grid.header_size)
  Strip {
    start: Point { ..place, y: place.y / 2 },
    plane: place.y % 2,
    size: min(extent.width - place.x, max_size),
  }
}

// Makes the bytes of the copy's file from `at` on.
fn copy_piece(
  chosen: Selection,
  staying: [Note],
  edit rows: RowReader,
  at: Size,
  edit piece: [u8],
) {
  piece.fill(0)
  var done: Size = 0
  while done < piece.size {
    strip = Strip.at(chosen.box.extent, at + done, piece.size - done)
    start = strip.start.plus(chosen.box.at)
    rows.find_taken(chosen, staying, start, strip.size)
    map = chosen.map.extent
    edit window = if strip.plane == 0 { rows.windows.kinds } else { rows.windows.states }
    edit bytes = window.read(grid.kind_offset(map, start) + strip.plane * map.area(), strip.size)
    blend.blend(rows.taken[..strip.size], bytes, edit piece[done..][..strip.size])
    done += strip.size
  }
}

// Makes the bytes of the new map's file from `at` on.
fn erase_piece(
  chosen: Selection,
  staying: [Note],
  edit rows: RowReader,
  at: Size,
  edit piece: [u8],
) {
  chosen.map.read(at, edit piece)
  box = chosen.box
  var done: Size = 0
  while done < piece.size {
    strip = Strip.at(chosen.map.extent, at + done, piece.size - done)
    start = Point { ..strip.start, x: max(strip.start.x, box.at.x) }
    size = min(strip.start.x + strip.size, box.at.x + box.extent.width) - start.x
    if size > 0 and box.has(start) {
      rows.find_taken(chosen, staying, start, size)
      blend.clear(rows.taken[..size], edit piece[done + start.x - strip.start.x..][..size])
    }

    done += strip.size
  }
}

// `taken` begins with a byte for each cell that was last asked about, which is 0 unless it's taken.
type RowReader { windows: Windows, taken: List<u8> = [] }

// The cells are in one row of the box, from `start` in the map on.
fn RowReader.find_taken(edit self, chosen: Selection, staying: [Note], start: Point, size: Size) {
  @taken.grow_to(size, 0)
  edit taken = @taken[..size]
  edit kinds = @windows.kinds.read(grid.kind_offset(chosen.map.extent, start), size)
  if edit @windows.mask is some(mask) {
    offset = grid.kind_offset(chosen.box.extent, start.minus(chosen.box.at))
    blend.mask_kinds(mask.read(offset, size), kinds, chosen.kinds, edit taken)
  } else {
    blend.mask_kinds(kinds, kinds, chosen.kinds, edit taken)
  }

  clear_noted(staying, chosen.frame.extent.index(start.minus(chosen.frame.at)), edit taken)
}

// `taken` has a byte for each cell from `first` on.
inline fn clear_noted(notes: [Note], first: Size, edit taken: [u8]) {
  for note in notes[notes.partition_point(each => each.cell < first)..] {
    if note.cell >= first + taken.size { return }
    taken[note.cell - first] = 0
  }
}
