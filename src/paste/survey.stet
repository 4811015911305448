// The first pass of a paste. It lays the building over the map, and keeps only the
// few cells that can't simply be copied.
import ../blend { Run }
import ../geometry { Point, Span, is_in_run }
import ../grid { Block }
import ../grid_file { Window }
import ../listing { Note, Reason, explain, list_replaced }
import ../lookup { KindSet }
import ../parts { Page, Status }
import ./setup { Contents, Layers, Paste }

part proofs/survey

// What's in one batch of the building's layers. Each list is in the order of the cells.
pub data Findings {
  // The parts of objects, and the reason for each one that's blocked.
  parts: Page,
  blocked_parts: List<Note> = [],

  // The other cells that are left out.
  inside: List<Note> = [],
  outside: List<Note> = [],

  // The other cells whose block or stand-in covers a part of an object in the map.
  covering: List<Size> = [],

  // The map's pages in which something is covered, some more than once.
  map_pages: List<Size> = [],
}

// The findings say just what the files do about each cell of these layers.
pub spec fn Findings.describe(self, paste: Paste, files: Contents, batch: Span) -> Bool {
  every cell: Point {
    if paste.extent.has(cell) and batch.has(cell.y) { @describe_cell(paste, files, cell) }
  } and @replace_within(paste.extent.number(0, batch.from, 0), paste.extent.number(0, batch.to, 0))
}

// Only the cells of `from..to` are listed as replaced, and none is in `outside`.
pub spec fn Findings.replace_within(self, from: Int, to: Int) -> Bool {
  every cell: Size {
    not list_replaced(@outside, cell)
      and if list_replaced(@inside, cell) or list_replaced(@blocked_parts, cell) {
        from <= cell < to
      }
  }
}

pub spec fn Findings.describe_cell(self, paste: Paste, files: Contents, cell: Point) -> Bool {
  require paste.extent.has(cell)

  @record(paste.extent.number(cell.x, cell.y, cell.z)) == record_for(
    paste,
    paste.block(files, cell),
    paste.wants(files, cell),
    paste.is_obstructed(files, cell),
    paste.overlap.has(cell),
    paste.calls_for_stand_in(files, cell),
  )
}

// What the findings have for one cell: it's a part, or it has a note in one list, or neither.
pub spec data Record {
  part: Block? = none,
  is_wanted: Bool = false,
  is_blocked: Bool = false,
  has_inside_note: Bool = false,
  has_outside_note: Bool = false,
  is_replaced_part: Bool = false,
  is_replaced_single: Bool = false,
}

pub spec fn Findings.record(self, cell: Int) -> Record {
  notes = Record {
    has_inside_note: explain(@inside, cell),
    has_outside_note: explain(@outside, cell),
    is_replaced_part: list_replaced(@blocked_parts, cell),
    is_replaced_single: list_replaced(@inside, cell),
  }

  part = @parts.get(cell) else return notes
  Record {
    ..notes,
    part: part.block,
    is_wanted: part.status.is_wanted,
    is_blocked: part.status.is_blocked,
  }
}

pub spec fn record_for(
  paste: Paste,
  block: Block,
  is_wanted: Bool,
  is_obstructed: Bool,
  is_inside: Bool,
  is_replaced: Bool,
) -> Record {
  is_blocked = is_wanted and is_obstructed
  if paste.traits.is_joined(block) {
    return Record { part: block, is_wanted, is_blocked, is_replaced_part: is_replaced }
  }

  Record {
    has_inside_note: is_blocked and is_inside,
    has_outside_note: is_blocked and not is_inside,
    is_replaced_single: is_replaced,
  }
}

pub spec fn are_batches(batches: [Span], paste: Paste) -> Bool {
  batches.size * paste.batch_height >= paste.extent.height and every at, batch in batches {
    batch.from == at * paste.batch_height
      and batch.to == min(batch.from + paste.batch_height, paste.extent.height)
  }
}

pub fn batches(paste: Paste) -> List<Span> {
  claim are_batches(result, paste)

  Span { from: 0, to: paste.extent.height }.pieces(paste.batch_height)
}

// The map's states are only read where something is in the way.
pub type Surveyor { layers: Layers, map_kinds: Window, map_states: Window, picked: List<Int> = [] }

pub spec fn Surveyor.is_for(self, paste: Paste) -> Bool {
  @layers.are_for(paste)
    and identical(@map_kinds.source, paste.inputs.map)
    and identical(@map_states.source, paste.inputs.map)
}

pub fn Surveyor.new(paste: Paste) -> Surveyor {
  claim result.is_for(paste)

  Surveyor {
    layers: paste.new_layers(),
    map_kinds: paste.map().window(paste.sizes.piece_bytes),
    map_states: paste.map().window(paste.sizes.piece_bytes),
  }
}

pub fn Surveyor.survey(edit self, paste: Paste, batch: Span) -> Findings {
  claim if succeeds and (old self).is_for(paste) { @is_for(paste) }
  claim every files: Contents {
    if succeeds and (old self).is_for(paste) and paste.has_read(files) {
      result.describe(paste, files, batch)
    }
  }

  @layers.load(paste, batch)
  @map_kinds.forget()
  @map_states.forget()
  var found = Findings { parts: Page.new(batch.from * paste.extent.area()) }
  for y in batch.from..batch.to {
    invariant @has_come_to(old self, paste, batch, found, paste.extent.number(0, y, 0))

    for z in 0..paste.extent.depth {
      invariant @has_come_to(old self, paste, batch, found, paste.extent.number(0, y, z))

      width = paste.extent.width
      xs = paste.overlap.x
      if paste.overlap.y.has(y) and paste.overlap.z.has(z) {
        if xs.from > 0 {
          @look_at(paste, Point { x: 0, y, z }, xs.from, false, edit found)
        }

        @look_at(paste, Point { x: xs.from, y, z }, xs.size(), true, edit found)
        if xs.to < width {
          @look_at(paste, Point { x: xs.to, y, z }, width - xs.to, false, edit found)
        }
      } else {
        @look_at(paste, Point { x: 0, y, z }, width, false, edit found)
      }
    }
  }

  prove every cell: Point {
    if paste.extent.has(cell) and batch.has(cell.y) {
      paste.extent.number(cell.x, cell.y, cell.z) < paste.extent.number(0, batch.to, 0)
    }
  } by {
    geometry.numbers_rise(paste.extent, cell.x, cell.y, cell.z, 0, batch.to, 0)
  }

  found
}

// Looks at a run of cells that all land in the map, or all miss it.
fn Surveyor.look_at(
  edit self,
  paste: Paste,
  start: Point,
  size: Size,
  is_inside: Bool,
  edit found: Findings,
) {
  require paste.extent.has(start), start.x + size <= paste.extent.width

  spec first = paste.extent.number(start.x, start.y, start.z)
  proved require found.is_below(first)
  proved require every x in start.x..start.x + size {
    paste.overlap.has(Point { ..start, x }) == is_inside
  }

  claim identical(@layers, old @layers) and identical(@map_kinds.source, old @map_kinds.source)
  claim identical(@map_states.source, old @map_states.source)
  claim if succeeds { found.adds_to(old found, first, first + size) }
  claim every files: Contents {
    if succeeds
        and (old self).is_for(paste)
        and paste.has_read(files)
        and (old self).is_ready(old found, paste, files, first)
        and @layers.building.layers.has(start.y) {
      @is_ready(found, paste, files, first + size)
    }
  }

  run = @layers.run(paste, start, size)
  first_cell = paste.extent.index(start)
  if is_inside {
    offset = paste.offset_under(start)
    edit under = @map_kinds.read(offset, size)
    found.add_run(paste, first_cell, run, under, offset, edit @map_states, edit @picked)
    prove every files: Contents {
      if (old self).is_for(paste)
          and paste.has_read(files)
          and (old self).is_ready(old found, paste, files, first)
          and @layers.building.layers.has(start.y) {
        every cell: Point {
          if is_in_run(cell, start, size) { found.describe_cell(paste, files, cell) }
        }
      }
    } by {
      prove every i in 0..size { files.map.get(offset + i) == under[i] }
      prove every cell: Point {
        if is_in_run(cell, start, size) {
          grid.byte_in(files.map, paste.inputs.map.extent, 0, cell.plus(paste.at))
              == under[cell.x - start.x]
            and grid.byte_in(files.map, paste.inputs.map.extent, 1, cell.plus(paste.at))
              == state_at(paste, files, offset + cell.x - start.x)
            and paste.extent.number(cell.x, cell.y, cell.z) == first_cell + cell.x - start.x
        }
      }
    }
  } else {
    found.add_run(paste, first_cell, run, none, 0, edit @map_states, edit @picked)
    prove every files: Contents {
      if (old self).is_for(paste)
          and paste.has_read(files)
          and (old self).is_ready(old found, paste, files, first)
          and @layers.building.layers.has(start.y) {
        every cell: Point {
          if is_in_run(cell, start, size) { found.describe_cell(paste, files, cell) }
        }
      }
    }
  }

  proof run_is_consecutive(paste.extent, start, size)
}

// `under` is the map's kinds, from `offset` in its file, or none if the run misses the map.
inline fn Findings.add_run(
  edit self,
  paste: Paste,
  first_cell: Size,
  run: Run,
  under: [u8]?,
  offset: Size,
  edit map_states: Window,
  edit picked: List<Int>,
) {
  require if under is some(kinds) { kinds.size == run.kinds.size }

  proved require @is_below(first_cell)
  claim identical(map_states.source, old map_states.source)
  claim if succeeds { @adds_to(old self, first_cell, first_cell + run.kinds.size) }
  claim every files: Contents {
    if succeeds and paste.has_read(files) and shows_map(old map_states, paste, files) {
      shows_map(map_states, paste, files)
        and @has_run(paste, files, first_cell, run, under, offset, run.kinds.size)
    }
  }

  if under is some(kinds) {
    blend.pick_out(run, kinds, paste.traits.bytes, paste.free, edit picked)
  } else {
    // No kind is free here, so it makes no difference what's passed for the map's.
    blend.pick_out(run, run.kinds, paste.traits.bytes, KindSet.empty(), edit picked)
  }

  prove every files: Contents {
    every at in 0..run.kinds.size {
      picked.has(at) or record_in_run(paste, files, first_cell, run, under, offset, at) == Record {}
    }
  }

  prove every at in picked { 0 <= at < run.kinds.size }
  for i, at in picked {
    invariant identical(map_states.source, old map_states.source)
    invariant @adds_to(old self, first_cell, first_cell + (picked.get(i) else run.kinds.size))
    invariant every files: Contents {
      if paste.has_read(files) and shows_map(old map_states, paste, files) {
        shows_map(map_states, paste, files)
          and @has_run(
            paste,
            files,
            first_cell,
            run,
            under,
            offset,
            picked.get(i) else run.kinds.size,
          )
      }
    }

    spec before = self
    cell = first_cell + at
    block = Block { kind: run.kinds[at], state: run.states[at] }
    if run.mask[at] == 0 {
      @keep(paste, cell, block, Status { is_wanted: false })
    } else if under is some(kinds) {
      @meet(paste, cell, block, kinds[at], offset + at, edit map_states)
    } else {
      reason: Reason = if paste.traits.flaw(block) is some(flaw) { :flawed(flaw) } else { :outside }
      @leave_out(paste, cell, block, reason, false)
    }

    prove @adds_to(before, cell, cell + 1)
    prove every files: Contents {
      if paste.has_read(files) and shows_map(old map_states, paste, files) {
        @record(cell) == record_in_run(paste, files, first_cell, run, under, offset, at)
      }
    }

    prove every later in at + 1..(picked.get(i + 1) else run.kinds.size) { not picked.has(later) }
  }
}

// For a wanted block, which lands on this `kind`, at `offset` in the map's file. A block with a
// flaw is always left out, but the stand-in may be written in its place.
inline fn Findings.meet(
  edit self,
  paste: Paste,
  cell: Size,
  block: Block,
  kind: u8,
  offset: Size,
  edit map_states: Window,
) {
  proved require @is_below(cell)
  claim identical(map_states.source, old map_states.source)
  claim if succeeds { @adds_to(old self, cell, cell + 1) }
  claim every files: Contents {
    has_room = paste.may_overwrite(cell, Block { kind, state: state_at(paste, files, offset) })
    is_obstructed = not has_room or paste.traits.flaw(block) is not none
    is_replaced = has_room and paste.stand_in is not none and paste.traits.flaw(block) == :no_mirror
    if succeeds and paste.has_read(files) and shows_map(old map_states, paste, files) {
      shows_map(map_states, paste, files)
        and @record(cell) == record_for(paste, block, true, is_obstructed, true, is_replaced)
    }
  }

  if paste.traits.flaw(block) is some(flaw) {
    if flaw is :no_mirror and paste.stand_in is some(stand_in) {
      effect = @try_cell(paste, cell, block, kind, offset, edit map_states)
      if effect is not :collides(_) {
        return @leave_out(paste, cell, block, :replaced(stand_in.block), true, effect is :covers)
      }
    }

    return @leave_out(paste, cell, block, :flawed(flaw), true)
  }

  match @try_cell(paste, cell, block, kind, offset, edit map_states) {
    :fits => @keep(paste, cell, block, Status {})
    :covers => @keep(paste, cell, block, Status { covers: true })
    :collides(in_the_way) => @leave_out(paste, cell, block, :collision(in_the_way), true)
  }
}

// What writing a cell does to the map. It's the same for the building's block and the stand-in.
type Effect =
  | fits             // It overwrites air, or a block of one cell.
  | covers           // It overwrites a part of an object, so all of that object has to be removed.
  | collides(Block)  // The map's block may not be overwritten, so nothing is written.

// Finds what writing the cell of this `block` would do, and notes what it would cover.
inline fn Findings.try_cell(
  edit self,
  paste: Paste,
  cell: Size,
  block: Block,
  kind: u8,
  offset: Size,
  edit map_states: Window,
) -> Effect {
  claim identical(map_states.source, old map_states.source)
  claim every files: Contents {
    under = Block { kind, state: state_at(paste, files, offset) }
    if succeeds and paste.has_read(files) and shows_map(old map_states, paste, files) {
      shows_map(map_states, paste, files)
        and (result is not :collides(_)) == paste.may_overwrite(cell, under)
        and (result is :covers)
          == (paste.may_overwrite(cell, under) and paste.map_traits.is_joined(under))
    }
  }

  // A free kind has room whatever its state, so that needn't be read.
  prove every state: u8 {
    if paste.free.has(kind) { paste.may_overwrite(cell, Block { kind, state }) }
  }

  if paste.free.has(kind) { return :fits }
  under = Block { kind, state: map_states.read(offset + paste.map().extent.area(), 1)[0] }
  if not paste.may_overwrite(cell, under) { return :collides(under) }
  if not paste.map_traits.is_joined(under) { return :fits }

  // A part's own Status says that it covers something.
  if not paste.traits.is_joined(block) { @covering.push(cell) }
  @ask_for_page(paste, offset)
  :covers
}

inline fn Findings.ask_for_page(edit self, paste: Paste, offset: Size) {
  page = grid.cell_at(paste.map().extent, offset) / paste.sizes.page_cells
  if @map_pages.last() != page { @map_pages.push(page) }
}

inline fn Findings.keep(edit self, paste: Paste, cell: Size, block: Block, status: Status) {
  proved require @is_below(cell) and not status.is_blocked
  claim @adds_to(old self, cell, cell + 1)
    and @record(cell) == record_for(paste, block, status.is_wanted, false, true, false)

  if paste.traits.is_joined(block) { @parts.add(cell, block, status) }
}

// `covers` is for a cell whose stand-in does.
inline fn Findings.leave_out(
  edit self,
  paste: Paste,
  cell: Size,
  block: Block,
  reason: Reason,
  is_inside: Bool,
  covers: Bool = false,
) {
  proved require @is_below(cell) and reason is not :removed
  proved require is_inside or reason is not :replaced(_)
  claim @adds_to(old self, cell, cell + 1)
    and @record(cell) == record_for(paste, block, true, true, is_inside, reason is :replaced(_))

  note = Note { cell, reason, block: paste.traits.recoded(block) }
  if paste.traits.is_joined(block) {
    @parts.add(cell, block, Status { is_blocked: true, covers })
    @blocked_parts.push(note)
  } else if is_inside {
    @inside.push(note)
  } else {
    @outside.push(note)
  }
}
