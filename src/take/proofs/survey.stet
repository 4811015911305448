// How far a scan has come, and the lemma that the claims in survey.stet need.
part of survey

spec fn is_marked(chosen: Selection, block: Block) -> Bool {
  chosen.kinds.has(block.kind)
    and (chosen.traits.is_joined(block) or chosen.traits.lacks_code(block))
}

spec fn are_marks(marks: Lookup, chosen: Selection) -> Bool {
  every block: Block { (marks.one(block) != 0) == is_marked(chosen, block) }
}

// It has nothing yet for this cell or a later one.
spec fn Scan.ends_by(self, end: Int) -> Bool {
  @parts.first_cell <= end and @is_within(@parts.first_cell, end)
}

// It differs from `was` only in the cells of `from..to`.
spec fn Scan.adds_to(self, was: Scan, from: Int, to: Int) -> Bool {
  @parts.first_cell == was.parts.first_cell and @ends_by(to) and every cell: Int {
    if cell < from { @record(cell) == was.record(cell) }
  }
}

spec fn block_at(run: Run, at: Int) -> Block {
  Block { kind: run.kinds.get(at) else 0, state: run.states.get(at) else 0 }
}

// Of the run's first `count` cells, just those that were picked out have been added.
spec fn Scan.has_picked(
  self,
  chosen: Selection,
  files: Contents,
  first: Int,
  start: Point,
  run: Run,
  picked: [Int],
  count: Int,
) -> Bool {
  every place: Point {
    at = place.x - start.x
    if is_in_run(place, start, count) {
      if not (any each in picked { each == at }) {
        @record(first + at) == Record {}
      } else if is_marked(chosen, block_at(run, at)) {
        @record(first + at) == record_for(chosen, block_at(run, at), chosen.reaches(files, place))
      }
    }
  }
}

spec fn is_mask(mask: Window?, chosen: Selection) -> Bool {
  if mask is some(window) {
    chosen.mask is some(file) and identical(window.source, file)
  } else {
    chosen.mask is none
  }
}

spec fn shows_mask(mask: Window?, chosen: Selection, files: Contents) -> Bool {
  is_mask(mask, chosen)
    and chosen.has_read(files)
    and if mask is some(window) { window.has_kept(files.mask) }
}

// It has only been read through since it was `was`.
spec fn mask_follows(mask: Window?, was: Window?, chosen: Selection) -> Bool {
  (if is_mask(was, chosen) { is_mask(mask, chosen) }) and every files: Contents {
    if shows_mask(was, chosen, files) { shows_mask(mask, chosen, files) }
  }
}

// The numbers from `first` on are those of the run's own cells, in order.
proof fn run_in_frame(chosen: Selection, first: Int, start: Point, size: Int) {
  spec frame = chosen.frame

  require chosen.cell(start) == first, frame.at.z <= start.z < frame.at.z + frame.extent.depth
  require frame.at.x <= start.x, start.x + size <= frame.at.x + frame.extent.width

  claim every place: Point {
    if frame.has(place) and first <= chosen.cell(place) < first + size {
      is_in_run(place, start, size) and chosen.cell(place) == first + place.x - start.x
    }
  }
}
