// The first pass of `copy` and `erase`. It reads the frame around the box, and keeps only the few
// cells that may have to stay in the map. Cells are numbered as in the frame.
import ../blend { Run }
import ../geometry { Point, Span, is_in_run }
import ../grid { Block, air }
import ../grid_file { Window }
import ../jobs
import ../listing { Note, mention }
import ../lookup { KindSet, Lookup }
import ../parts { Page, Status }
import ./selection { Contents, Selection, Windows }

part proofs/survey

// What's in one page of the frame. `parts` has those of the wanted kinds, even those outside the
// box. `lacking_code` is the wanted blocks whose codes the table lacks.
pub data Scan { parts: Page, lacking_code: List<Note> = [] }

// It says just what the files do about each cell in `from..to`.
pub spec fn Scan.describes(self, chosen: Selection, files: Contents, from: Int, to: Int) -> Bool {
  every place: Point {
    if chosen.frame.has(place) and from <= chosen.cell(place) < to {
      @record(chosen.cell(place))
        == record_for(chosen, chosen.block(files, place), chosen.reaches(files, place))
    }
  }
}

// What a scan has for one cell.
pub spec data Record { part: Block? = none, is_wanted_part: Bool = false, lacks_code: Bool = false }

pub spec fn Scan.record(self, cell: Int) -> Record {
  lacks_code = mention(@lacking_code, cell)
  part = @parts.get(cell) else return Record { lacks_code }
  Record { part: part.block, is_wanted_part: part.status.is_wanted, lacks_code }
}

pub spec fn record_for(chosen: Selection, block: Block, is_wanted: Bool) -> Record {
  if not chosen.kinds.has(block.kind) { return Record {} }
  if chosen.traits.is_joined(block) { return Record { part: block, is_wanted_part: is_wanted } }
  Record { lacks_code: is_wanted and chosen.traits.lacks_code(block) }
}

// Its notes are all for cells in `from..to`, and it has no later part.
pub spec fn Scan.is_within(self, from: Int, to: Int) -> Bool {
  @parts.is_below(to) and every note in @lacking_code { from <= note.cell < to }
}

pub fn scan(chosen: Selection) -> List<Scan> {
  extent = chosen.frame.extent
  spans = Span { from: 0, to: extent.area() * extent.height }.pieces(chosen.sizes.page_cells)
  jobs.map(
    spans.size,
    () => Scanner.new(chosen),
    (edit scanner, job) => scanner.scan(chosen, spans[job]),
  )
}

// `marks` has the blocks that go in a Scan.
type Scanner { marks: Lookup, windows: Windows, picked: List<Int> = [] }

spec fn Scanner.is_for(self, chosen: Selection) -> Bool {
  @windows.are_for(chosen) and are_marks(@marks, chosen)
}

fn Scanner.new(chosen: Selection) -> Scanner {
  claim result.is_for(chosen)

  known = chosen.traits
  marks = Lookup.new(block => {
    may_stay = known.is_joined(block) or known.lacks_code(block)
    if chosen.kinds.has(block.kind) and may_stay { 1 } else { 0 }
  })

  // A state's high bits make no difference. The prover takes a long search to find that.
  prove every block: Block { (marks.one(block) != 0) == is_marked(chosen, block) } by {
    low = Block { ..block, state: block.state & 15 }
    prove (marks.one(low) != 0) == is_marked(chosen, low)
  }

  Scanner { marks, windows: chosen.windows() }
}

fn Scanner.scan(edit self, chosen: Selection, cells: Span) -> Scan {
  claim if succeeds { result.is_within(cells.from, cells.to) }
  claim if succeeds and (old self).is_for(chosen) { @is_for(chosen) }
  claim every files: Contents {
    if succeeds and (old self).is_for(chosen) and chosen.has_read(files) {
      result.describes(chosen, files, cells.from, cells.to)
    }
  }

  @windows.forget()
  extent = chosen.frame.extent
  var found = Scan { parts: Page.new(cells.from) }, cell = cells.from
  while cell < cells.to {
    invariant if (old self).is_for(chosen) { @is_for(chosen) }
    invariant every files: Contents {
      if (old self).is_for(chosen) and chosen.has_read(files) {
        @windows.have_kept(files) and found.describes(chosen, files, cells.from, cell)
      }
    }

    point = extent.point(cell)
    start = point.plus(chosen.frame.at)
    size = min(cells.to - cell, extent.width - point.x)
    @scan_run(chosen, cell, start, size, edit found)
    proof run_in_frame(chosen, cell, start, size)
    cell += size
  }

  found
}

// The cells are all in one row, from `start` in the map on.
fn Scanner.scan_run(
  edit self,
  chosen: Selection,
  first: Size,
  start: Point,
  size: Size,
  edit found: Scan,
) {
  proved require found.ends_by(first)

  claim identical(@marks, old @marks)
  claim if succeeds {
    found.adds_to(old found, first, first + size) and @windows.follow(old @windows, chosen)
  }

  claim every files: Contents {
    every place: Point {
      if succeeds
          and (old @windows).show(chosen, files)
          and are_marks(@marks, chosen)
          and is_in_run(place, start, size) {
        found.record(first + place.x - start.x)
          == record_for(chosen, chosen.block(files, place), chosen.reaches(files, place))
      }
    }
  }

  map = chosen.map.extent
  offset = grid.kind_offset(map, start)
  edit kinds = @windows.kinds.read(offset, size)
  edit states = @windows.states.read(offset + map.area(), size)
  run = Run { kinds, states, mask: kinds }
  prove every files: Contents {
    every place: Point {
      if (old @windows).show(chosen, files) and is_in_run(place, start, size) {
        block_at(run, place.x - start.x) == chosen.block(files, place)
      }
    }
  }

  blend.pick_out(run, kinds, @marks, KindSet.all(), edit @picked)
  found.add_picked(chosen, first, start, run, @picked, edit @windows.mask)
}

inline fn Scan.add_picked(
  edit self,
  chosen: Selection,
  first: Size,
  start: Point,
  run: Run,
  picked: [Int],
  edit mask: Window?,
) {
  proved require @ends_by(first),
    blend.rises(picked),
    every at in picked { 0 <= at < run.kinds.size }

  claim if succeeds {
    @adds_to(old self, first, first + run.kinds.size) and mask_follows(mask, old mask, chosen)
  }

  claim every files: Contents {
    if succeeds and shows_mask(old mask, chosen, files) {
      @has_picked(chosen, files, first, start, run, picked, run.kinds.size)
    }
  }

  for i, at in picked {
    invariant @adds_to(old self, first, first + (picked.get(i) else run.kinds.size))
      and mask_follows(mask, old mask, chosen)
    invariant every files: Contents {
      if shows_mask(old mask, chosen, files) {
        @has_picked(chosen, files, first, start, run, picked, picked.get(i) else run.kinds.size)
      }
    }

    block = Block { kind: run.kinds[at], state: run.states[at] }
    @add(
      chosen,
      first + at,
      block,
      is_reached(chosen, Point { ..start, x: start.x + at }, edit mask),
    )
  }
}

// For a block of a wanted kind, which is a part of an object or has a code that the table lacks.
inline fn Scan.add(edit self, chosen: Selection, cell: Size, block: Block, is_wanted: Bool) {
  proved require @ends_by(cell)

  claim @adds_to(old self, cell, cell + 1)
  claim if is_marked(chosen, block) { @record(cell) == record_for(chosen, block, is_wanted) }

  if chosen.traits.is_joined(block) {
    @parts.add(cell, block, Status { is_wanted })
  } else if is_wanted {
    @lacking_code.push(Note { cell, reason: :flawed(:unknown_code), block })
  }
}

// Whether it's in the box, and the mask doesn't pass over it.
inline fn is_reached(chosen: Selection, place: Point, edit mask: Window?) -> Bool {
  claim if succeeds { mask_follows(mask, old mask, chosen) }
  claim every files: Contents {
    if succeeds and shows_mask(old mask, chosen, files) { result == chosen.reaches(files, place) }
  }

  if not chosen.box.has(place) { return false }
  edit window = mask else return true
  window.read(grid.kind_offset(chosen.box.extent, place.minus(chosen.box.at)), 1)[0] != air.kind
}
