// The lemmas and terms that the proofs in planning.stet need.
part of planning

// It has the first `count` of these.
spec fn Gathered.holds(self, scans: [Scan], count: Int) -> Bool {
  count <= scans.size and every cell: Size {
    page = cell / @parts.page_cells
    (if page < count {
      parts.are_alike(@parts.get(cell), scans[page].parts.get(cell))
    })
      and mention(@lacking_code, cell)
        == any each in 0..count { mention(scans[each].lacking_code, cell) }
  }
}

// It says just what the files do about this cell of the frame.
spec fn Gathered.describes(self, chosen: Selection, files: Contents, place: Point) -> Bool {
  record = survey.record_for(chosen, chosen.block(files, place), chosen.reaches(files, place))
  mention(@lacking_code, chosen.cell(place)) == record.lacks_code
    and if @parts.get(chosen.cell(place)) is some(part) {
      record.part == part.block and record.is_wanted_part == part.status.is_wanted
    } else {
      record.part is none
    }
}

proof fn is_gathered(all: Gathered, scans: [Scan], chosen: Selection, files: Contents) {
  require are_scanned(scans, chosen, files), all.holds(scans, scans.size)
  require all.parts.page_cells == chosen.sizes.page_cells

  claim every place: Point {
    if chosen.frame.has(place) { all.describes(chosen, files, place) }
  } by {
    cell = chosen.cell(place)
    page = cell / chosen.sizes.page_cells
    cell_is_in_frame(chosen, place)
    prove 0 <= page < scans.size
  }
}

proof fn cell_is_in_frame(chosen: Selection, place: Point) {
  require chosen.frame.has(place)

  spec extent = chosen.frame.extent
  claim 0 <= chosen.cell(place) < extent.number(0, extent.height, 0)
}

spec fn has_wanted(members: [objects.Member], cell: Int) -> Bool {
  any member in members { member.part.cell == cell and member.part.status.is_wanted }
}

// The notes are for just the wanted parts of the objects that have been found.
spec fn lists_the_found(notes: [Note], finder: Finder) -> Bool {
  finder.is_finished()
    and (every cell: Int {
      if mention(notes, cell) { finder.grid.parts.get(cell) is not none }
    })
    and every at: Point {
      if finder.grid.at(at) is some(part) {
        mention(notes, part.cell) == (part.status.is_wanted and finder.has_found(at))
      }
    }
}

spec fn is_taken(grid: PartGrid, notes: [Note], at: Point) -> Bool {
  grid.at(at) is some(part) and part.status.is_wanted and not mention(notes, part.cell)
}

// Only a wanted part is listed, and one that's taken has all of its partners taken too.
spec fn is_settled(grid: PartGrid, notes: [Note], at: Point) -> Bool {
  (if grid.extent.has(at) and mention(notes, grid.extent.number(at.x, at.y, at.z)) {
    troubles.is_wanted(grid, at)
  })
    and every side: Side {
      if is_taken(grid, notes, at) and grid.joins(at, side) {
        grid.is_answered(at, side) and is_taken(grid, notes, at.plus(side.offset()))
      }
    }
}

// An object that was never found has only calm parts, or no wanted ones.
proof fn all_are_settled(finder: Finder, notes: [Note]) {
  require lists_the_found(notes, finder)
  require every at: Point {
    if troubles.is_wanted(finder.grid, at) {
      troubles.is_calm(finder.grid, at) or finder.has_found(at)
    }
  }

  claim every at: Point { is_settled(finder.grid, notes, at) }

  objects.cells_differ(finder.grid)
  objects.splits_no_object(finder)
}

// Every object is settled, and `notes` has those of the parts and those of the blocks that lack
// a code.
spec fn is_outcome(
  notes: [Note],
  of_parts: [Note],
  all: Gathered,
  grid: PartGrid,
  chosen: Selection,
) -> Bool {
  identical(grid.parts, all.parts)
    and grid.extent == chosen.frame.extent
    and identical(grid.known, chosen.traits)
    and (every at: Point { is_settled(grid, of_parts, at) })
    and every cell: Int {
      mention(notes, cell) == (mention(of_parts, cell) or mention(all.lacking_code, cell))
    }
}

proof fn outcome_keeps_the_rules(
  notes: [Note],
  of_parts: [Note],
  all: Gathered,
  grid: PartGrid,
  chosen: Selection,
  files: Contents,
  place: Point,
) {
  require is_outcome(notes, of_parts, all, grid, chosen), chosen.frame.has(place)
  require every each: Point {
    if chosen.frame.has(each) { all.describes(chosen, files, each) }
  }

  claim keeps_the_rules(chosen, files, notes, place)

  at = place.minus(chosen.frame.at)
  block = chosen.block(files, place)
  objects.cells_differ(grid)
  prove all.describes(chosen, files, place) and is_settled(grid, of_parts, at)
  prove grid.at(at) == all.parts.get(chosen.cell(place))
  prove every side: Side {
    next = place.plus(side.offset())
    if chosen.takes(files, notes, place) and chosen.traits.joins(block, side) {
      chosen.takes(files, notes, next)
        and chosen.traits.answers(block, side, chosen.block(files, next))
    }
  } by {
    next = place.plus(side.offset())
    prove chosen.traits.is_joined(block) and is_taken(grid, of_parts, at)
    prove grid.is_answered(at, side) and is_taken(grid, of_parts, at.plus(side.offset()))
    prove chosen.frame.has(next)
      and grid.at(at.plus(side.offset())) == all.parts.get(chosen.cell(next))
    prove all.describes(chosen, files, next)
  }
}
