// The third pass of `copy` and `erase`. It writes the output a piece at a time. `staying` has a
// note for each wanted block that isn't taken, in order.
import ../blend
import ../draft { Draft }
import ../geometry { Extent, Point, Span, is_in_run }
import ../grid
import ../listing { Note, are_in_order }
import ./selection { Contents, Selection, Windows }

part proofs/writing

pub type Action = copy | erase

// The size of the grid that it writes.
pub fn Action.extent(self, chosen: Selection) -> Extent {
  match self {
    :copy => chosen.box.extent
    :erase => chosen.map.extent
  }
}

// `piece` is what the copy's file should have from `at` on. Each block that's taken is in its place
// with both of its bytes, and every other cell is zeros.
pub spec fn is_copied(
  chosen: Selection,
  staying: [Note],
  files: Contents,
  at: Int,
  piece: [u8],
) -> Bool {
  every place: Point {
    every plane in 0..2 {
      if chosen.box.has(place) and piece.get(chosen.box_offset(plane, place) - at) is some(byte) {
        byte
          == if chosen.takes(files, staying, place) {
            grid.byte_in(files.map, chosen.map.extent, plane, place)
          } else {
            0
          }
      }
    }
  }
}

// `piece` is what the erased map's file should have from `at` on. Each block that's taken is zeros,
// and every other is as it was.
pub spec fn is_erased(
  chosen: Selection,
  staying: [Note],
  files: Contents,
  at: Int,
  piece: [u8],
) -> Bool {
  map = chosen.map.extent
  every place: Point {
    every plane in 0..2 {
      if map.has(place) and piece.get(offset_in(map, plane, place) - at) is some(byte) {
        byte
          == if chosen.takes(files, staying, place) {
            0
          } else {
            grid.byte_in(files.map, map, plane, place)
          }
      }
    }
  }
}

pub type Writer { pub readonly action: Action, rows: RowReader, piece: List<u8> = [] }

pub spec fn Writer.is_for(self, chosen: Selection) -> Bool { @rows.windows.are_for(chosen) }

pub fn Writer.new(chosen: Selection, action: Action) -> Writer {
  claim result.is_for(chosen) and result.action == action

  Writer { action, rows: RowReader { windows: chosen.windows() } }
}

// Writes these bytes of the output, apart from any of its header.
pub fn Writer.write(edit self, chosen: Selection, staying: [Note], bytes: Span, out: Draft) {
  proved require are_in_order(staying)

  // It gives the draft each of those bytes once, and no others.
  spec from = max(bytes.from, grid.header_size)
  claim if succeeds {
    every offset in from..bytes.to {
      any Draft.write(_, at, piece) returned _ { at <= offset < at + piece.size }
    }
  }

  claim before Draft.write(_, at, piece) {
    from <= at
      and at + piece.size <= bytes.to
      and every Draft.write(_, earlier, given) returned _ { earlier + given.size <= at }
  }

  // What it gives is the copy or the erased map.
  claim if succeeds and (old self).is_for(chosen) { @is_for(chosen) and @action == old @action }
  claim before Draft.write(_, at, piece) {
    every files: Contents {
      if (old self).is_for(chosen) and chosen.has_read(files) {
        match old @action {
          :copy => is_copied(chosen, staying, files, at, piece)
          :erase => is_erased(chosen, staying, files, at, piece)
        }
      }
    }
  }

  @rows.windows.forget()
  step = chosen.sizes.piece_bytes
  var at: Size = max(bytes.from, grid.header_size)
  while at < bytes.to {
    invariant if (old self).is_for(chosen) { @is_for(chosen) }
    invariant every files: Contents {
      if (old self).is_for(chosen) and chosen.has_read(files) { @rows.windows.have_kept(files) }
    }

    // Pieces end where the system's pages do.
    size = min(step - at % step, bytes.to - at)
    @piece.grow_to(size, 0)
    edit piece = @piece[..size]
    match @action {
      :copy => copy_piece(chosen, staying, edit @rows, at, edit piece)
      :erase => erase_piece(chosen, staying, edit @rows, at, edit piece)
    }

    out.write(at, piece)
    at += size
  }
}

// Some bytes of a grid's file that are all in one row: the kinds, in plane 0, or the states, in
// plane 1, of the cells from `start` on.
data Strip { start: Point, plane: Size, size: Size }

// The longest that begins at this offset.
inline fn Strip.at(extent: Extent, offset: Size, max_size: Size) -> Strip {
  claim result.size <= max_size and result.is_at(extent, offset)

  place = extent.point(offset - grid.header_size)
  Strip {
    start: Point { ..place, y: place.y / 2 },
    plane: place.y % 2,
    size: min(extent.width - place.x, max_size),
  }
}

// Makes the bytes of the copy's file from `at` on.
fn copy_piece(
  chosen: Selection,
  staying: [Note],
  edit rows: RowReader,
  at: Size,
  edit piece: [u8],
) {
  proved require are_in_order(staying)

  claim if succeeds { rows.windows.follow((old rows).windows, chosen) }
  claim every files: Contents {
    if succeeds and (old rows).windows.show(chosen, files) {
      is_copied(chosen, staying, files, at, piece)
    }
  }

  var done: Size = 0
  while done < piece.size {
    invariant done <= piece.size and rows.windows.follow((old rows).windows, chosen)
    invariant every files: Contents {
      if (old rows).windows.show(chosen, files) {
        is_copied(chosen, staying, files, at, piece[..done])
      }
    }

    strip = Strip.at(chosen.box.extent, at + done, piece.size - done)
    start = strip.start.plus(chosen.box.at)
    rows.copy_run(chosen, staying, start, strip.plane, edit piece[done..][..strip.size])
    proof strip_in_box(chosen, strip, at + done, start)
    done += strip.size
  }
}

// Makes the bytes of the new map's file from `at` on.
fn erase_piece(
  chosen: Selection,
  staying: [Note],
  edit rows: RowReader,
  at: Size,
  edit piece: [u8],
) {
  proved require are_in_order(staying)

  claim if succeeds { rows.windows.follow((old rows).windows, chosen) }
  claim every files: Contents {
    if succeeds and (old rows).windows.show(chosen, files) {
      is_erased(chosen, staying, files, at, piece)
    }
  }

  chosen.map.read(at, edit piece)
  spec before = piece
  var done: Size = 0
  while done < piece.size {
    invariant done <= piece.size and rows.windows.follow((old rows).windows, chosen)
    invariant every i in done..piece.size { piece[i] == before[i] }
    invariant every files: Contents {
      if (old rows).windows.show(chosen, files) {
        is_erased(chosen, staying, files, at, piece[..done])
      }
    }

    strip = Strip.at(chosen.map.extent, at + done, piece.size - done)
    rows.erase_run(chosen, staying, strip.start, edit piece[done..][..strip.size])
    proof strip_in_grid(chosen.map.extent, strip, at + done)
    done += strip.size
  }
}

// `taken` begins with a byte for each cell that was last asked about, which is 0 unless it's taken.
type RowReader { windows: Windows, taken: List<u8> = [] }

// Fills `run` from one plane of a row of the box, from `start` in the map on.
inline fn RowReader.copy_run(
  edit self,
  chosen: Selection,
  staying: [Note],
  start: Point,
  plane: Size,
  edit run: [u8],
) {
  require plane < 2

  proved require are_in_order(staying)
  claim if succeeds { @windows.follow(old @windows, chosen) }
  claim every files: Contents {
    every place: Point {
      if succeeds and (old @windows).show(chosen, files) and is_in_run(place, start, run.size) {
        run[place.x - start.x]
          == if chosen.takes(files, staying, place) {
            grid.byte_in(files.map, chosen.map.extent, plane, place)
          } else {
            0
          }
      }
    }
  }

  @find_taken(chosen, staying, start, run.size)
  map = chosen.map.extent
  edit window = if plane == 0 { @windows.kinds } else { @windows.states }
  edit bytes = window.read(grid.kind_offset(map, start) + plane * map.area(), run.size)
  run.fill(0)
  blend.blend(@taken[..run.size], bytes, edit run)
}

// `run` has one plane of a row of the map, from `start` on. Any part of it may be in the box.
inline fn RowReader.erase_run(
  edit self,
  chosen: Selection,
  staying: [Note],
  start: Point,
  edit run: [u8],
) {
  proved require are_in_order(staying)

  claim if succeeds { @windows.follow(old @windows, chosen) }
  claim every files: Contents {
    every place: Point {
      if succeeds and (old @windows).show(chosen, files) and is_in_run(place, start, run.size) {
        run[place.x - start.x]
          == if chosen.takes(files, staying, place) { 0 } else { (old run)[place.x - start.x] }
      }
    }
  }

  box = chosen.box
  first = Point { ..start, x: max(start.x, box.at.x) }
  size = min(start.x + run.size, box.at.x + box.extent.width) - first.x
  if size <= 0 or not box.has(first) { return }
  @find_taken(chosen, staying, first, size)
  blend.clear(@taken[..size], edit run[first.x - start.x..][..size])
}

// The cells are in one row of the box, from `start` in the map on.
fn RowReader.find_taken(edit self, chosen: Selection, staying: [Note], start: Point, size: Size) {
  require chosen.box.has(start), start.x + size <= chosen.box.at.x + chosen.box.extent.width

  proved require are_in_order(staying)
  claim if succeeds {
    @taken.size >= size and @windows.follow(old @windows, chosen)
  }

  claim every files: Contents {
    every place: Point {
      if succeeds and (old @windows).show(chosen, files) and is_in_run(place, start, size) {
        (@taken[place.x - start.x] != 0) == chosen.takes(files, staying, place)
      }
    }
  }

  @taken.grow_to(size, 0)
  edit taken = @taken[..size]
  edit kinds = @windows.kinds.read(grid.kind_offset(chosen.map.extent, start), size)
  if edit @windows.mask is some(mask) {
    offset = grid.kind_offset(chosen.box.extent, start.minus(chosen.box.at))
    blend.mask_kinds(mask.read(offset, size), kinds, chosen.kinds, edit taken)
  } else {
    blend.mask_kinds(kinds, kinds, chosen.kinds, edit taken)
  }

  prove every files: Contents {
    every place: Point {
      if (old @windows).show(chosen, files) and is_in_run(place, start, size) {
        (taken[place.x - start.x] != 0) == chosen.wants(files, place)
      }
    }
  } by {
    prove kinds[place.x - start.x] == chosen.block(files, place).kind
  }

  first = chosen.frame.extent.index(start.minus(chosen.frame.at))
  prove every place: Point {
    if is_in_run(place, start, size) { chosen.cell(place) == first + place.x - start.x }
  }

  clear_noted(staying, first, edit taken)
}

// `taken` has a byte for each cell from `first` on.
inline fn clear_noted(notes: [Note], first: Size, edit taken: [u8]) {
  proved require are_in_order(notes)

  claim every i, byte in taken {
    byte == if listing.mention(notes, first + i) { 0 } else { (old taken)[i] }
  }

  for at in notes.partition_point(note => note.cell < first)..notes.size {
    invariant every i, byte in taken {
      byte == if listing.mention(notes[..at], first + i) { 0 } else { (old taken)[i] }
    }

    if notes[at].cell >= first + taken.size { return }
    taken[notes[at].cell - first] = 0
  }
}
