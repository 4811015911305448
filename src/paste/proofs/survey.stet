// How far a survey has come, and the lemmas that the claims in survey.stet need.
part of survey

// It has nothing yet for this cell or a later one.
spec fn Findings.is_below(self, end: Int) -> Bool {
  @parts.is_below(end)
    and @replace_within(0, end)
    and (every note in @inside { note.cell < end })
    and every note in @outside { note.cell < end }
}

// It differs from `was` only in the cells of `from..to`.
spec fn Findings.adds_to(self, was: Findings, from: Int, to: Int) -> Bool {
  @is_below(to) and every cell: Size {
    if cell < from { @record(cell) == was.record(cell) }
  }
}

spec fn shows_map(window: Window, paste: Paste, files: Contents) -> Bool {
  identical(window.source, paste.inputs.map) and window.has_kept(files.map)
}

// The state of the map's block whose kind is at this offset.
spec fn state_at(paste: Paste, files: Contents, offset: Int) -> u8 {
  map = paste.inputs.map.extent
  files.map.get(offset + map.width * map.depth) else 0
}

spec fn record_in_run(
  paste: Paste,
  files: Contents,
  first_cell: Size,
  run: Run,
  under: [u8]?,
  offset: Int,
  at: Int,
) -> Record {
  require 0 <= at < run.kinds.size

  block = Block { kind: run.kinds[at], state: run.states[at] }
  may_overwrite = under is some(kinds)
    and kinds.get(at) is some(kind)
    and paste.may_overwrite(first_cell + at, Block {
      kind,
      state: state_at(paste, files, offset + at),
    })

  is_obstructed = not may_overwrite or paste.traits.flaw(block) is not none
  is_replaced = paste.stand_in is not none
    and run.mask[at] != 0
    and paste.traits.flaw(block) == :no_mirror
    and may_overwrite
  record_for(paste, block, run.mask[at] != 0, is_obstructed, under is not none, is_replaced)
}

// The first `count` cells of the run have been added.
spec fn Findings.has_run(
  self,
  paste: Paste,
  files: Contents,
  first_cell: Size,
  run: Run,
  under: [u8]?,
  offset: Int,
  count: Int,
) -> Bool {
  every at in 0..run.kinds.size {
    if at < count {
      @record(first_cell + at) == record_in_run(paste, files, first_cell, run, under, offset, at)
    }
  }
}

// Its buffers agree with the files, and the cells of its layers before `end` are described.
spec fn Surveyor.is_ready(self, found: Findings, paste: Paste, files: Contents, end: Int) -> Bool {
  @layers.show(paste, files)
    and @map_kinds.has_kept(files.map)
    and @map_states.has_kept(files.map)
    and every cell: Point {
      if paste.extent.has(cell)
          and @layers.building.layers.has(cell.y)
          and paste.extent.number(cell.x, cell.y, cell.z) < end {
        found.describe_cell(paste, files, cell)
      }
    }
}

spec fn Surveyor.has_come_to(
  self,
  was: Surveyor,
  paste: Paste,
  batch: Span,
  found: Findings,
  end: Int,
) -> Bool {
  found.is_below(end)
    and found.replace_within(paste.extent.number(0, batch.from, 0), end)
    and @layers.building.layers == batch
    and (if was.is_for(paste) { @is_for(paste) })
    and every files: Contents {
      if was.is_for(paste) and paste.has_read(files) { @is_ready(found, paste, files, end) }
    }
}

proof fn run_is_consecutive(extent: geometry.Extent, start: Point, size: Int) {
  spec first = extent.number(start.x, start.y, start.z)

  require extent.has(start), start.x + size <= extent.width

  claim every cell: Point {
    if extent.has(cell) {
      number = extent.number(cell.x, cell.y, cell.z)
      0 <= number and (first <= number < first + size) == is_in_run(cell, start, size)
    }
  }
}
