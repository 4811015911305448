// The lemmas that the claims in planning.stet need.
part of planning

// It has the first `count` of these.
spec fn Gathered.holds(self, findings: [Findings], count: Int) -> Bool {
  count <= findings.size
    and @inside.size == count
    and @outside.size == count
    and @blocked.size == count
    and (every at in 0..count {
      @inside[at] == findings[at].inside
        and @outside[at] == findings[at].outside
        and @blocked[at] == findings[at].blocked_parts
    })
    and every cell: Size {
      batch = cell / @parts.page_cells
      if batch < count {
        parts.are_alike(@parts.get(cell), findings[batch].parts.get(cell))
      }
    }
}

spec fn Gathered.building(self, paste: Paste) -> PartGrid {
  PartGrid { parts: @parts, extent: paste.extent, known: paste.traits }
}

// Every object is settled, and the list has the survey's notes and those of the parts left out.
spec fn are_settled(
  inside: [List<Note>],
  outside: [List<Note>],
  left_out: [Size],
  all: Gathered,
  building: PartGrid,
) -> Bool {
  (every at: Point { is_settled(building, left_out, at) })
    and inside.size == all.inside.size
    and outside.size == all.outside.size
    and every cell: Size {
      (every batch, notes in inside {
        (if explain(all.inside[batch], cell) { explain(notes, cell) })
          and if explain(notes, cell) { explain(all.inside[batch], cell) or left_out.has(cell) }
      })
        and (every batch, notes in outside {
          if explain(all.outside[batch], cell) { explain(notes, cell) }
        })
        and if left_out.has(cell) {
          building.parts.get(cell) is not none
            and ((any notes in inside { explain(notes, cell) })
              or any notes in outside { explain(notes, cell) })
        }
    }
}

spec fn is_outcome(made: Plan, all: Gathered, building: PartGrid) -> Bool {
  are_settled(made.inside, made.outside, made.parts_left_out, all, building)
}

// What `plan` claims follows from what its steps do.
proof fn outcome_is_right(made: Plan, all: Gathered, findings: [Findings], paste: Paste) {
  spec building = all.building(paste)

  require all.holds(findings, findings.size), is_building(building, all, paste)
  require is_outcome(made, all, building), has_replaced(made, all, paste)

  claim every files: Contents {
    every cell: Point {
      if are_surveyed(findings, paste, files) and paste.extent.has(cell) {
        made.keeps_the_rules(paste, files, cell)
      }
    }
  } by {
    outcome_keeps_the_rules(made, all, building, findings, paste, files, cell)
  }

  claim every files: Contents {
    if are_surveyed(findings, paste, files) {
      made.lists_the_replaced(paste) and every cell: Point {
        if paste.extent.has(cell) { made.replaces_rightly(paste, files, cell) }
      }
    }
  } by {
    outcome_replaces_rightly(made, all, findings, paste, files)
  }
}

proof fn outcome_keeps_the_rules(
  made: Plan,
  all: Gathered,
  building: PartGrid,
  findings: [Findings],
  paste: Paste,
  files: Contents,
  cell: Point,
) {
  require are_surveyed(findings, paste, files), paste.extent.has(cell)
  require all.holds(findings, findings.size),
    is_outcome(made, all, building),
    is_building(building, all, paste)

  claim made.keeps_the_rules(paste, files, cell)

  outcome_of_cell(made, all, building, findings, paste, files, cell)
  prove is_settled(building, made.parts_left_out, cell)
  prove every side: Side {
    next = cell.plus(side.offset())
    if made.pastes(paste, files, cell) and paste.traits.joins(paste.block(files, cell), side) {
      made.pastes(paste, files, next)
        and paste.traits.answers(paste.block(files, cell), side, paste.block(files, next))
    }
  } by {
    next = cell.plus(side.offset())
    outcome_of_cell(made, all, building, findings, paste, files, next)
  }
}

spec fn is_building(building: PartGrid, all: Gathered, paste: Paste) -> Bool {
  identical(building.parts, all.parts)
    and building.extent == paste.extent
    and identical(building.known, paste.traits)
    and all.parts.page_cells == paste.batch_height * paste.extent.width * paste.extent.depth
}

proof fn outcome_of_cell(
  made: Plan,
  all: Gathered,
  building: PartGrid,
  findings: [Findings],
  paste: Paste,
  files: Contents,
  cell: Point,
) {
  require are_surveyed(findings, paste, files), paste.extent.has(cell)
  require all.holds(findings, findings.size),
    is_outcome(made, all, building),
    is_building(building, all, paste)

  spec block = paste.block(files, cell)
  spec number = paste.extent.number(cell.x, cell.y, cell.z)

  claim if building.at(cell) is some(part) {
    part.block == block
      and paste.traits.is_joined(block)
      and made.pastes(paste, files, cell) == is_pasted(building, made.parts_left_out, cell)
  } else {
    not paste.traits.is_joined(block)
      and if paste.wants(files, cell) and not paste.is_obstructed(files, cell) {
        made.pastes(paste, files, cell)
      }
  }

  claim if made.pastes(paste, files, cell) { not paste.is_obstructed(files, cell) }
  claim if paste.wants(files, cell) and not made.pastes(paste, files, cell) {
    (any notes in made.inside { explain(notes, number) })
      or any notes in made.outside { explain(notes, number) }
  }

  batch = cell.y / paste.batch_height
  setup.is_in_its_batch(paste, cell)
  is_described(findings, paste, files, cell)
  parts.is_numbered(building.parts, number)
  prove parts.are_alike(building.at(cell), findings[batch].parts.get(number))
  prove is_settled(building, made.parts_left_out, cell)
}

proof fn is_described(findings: [Findings], paste: Paste, files: Contents, cell: Point) {
  require are_surveyed(findings, paste, files), paste.extent.has(cell)

  spec batch = cell.y / paste.batch_height

  claim 0 <= batch < findings.size and findings[batch].describe_cell(paste, files, cell)
}

// The list has the survey's replaced blocks of one cell, and no others but its replaced parts.
spec fn keep_the_replaced(inside: [List<Note>], outside: [List<Note>], all: Gathered) -> Bool {
  inside.size == all.inside.size and outside.size == all.outside.size and every cell: Size {
    (every batch, notes in inside { keep_replaced(all.inside[batch], notes, all.blocked, cell) })
      and every batch, notes in outside {
        keep_replaced(all.outside[batch], notes, all.blocked, cell)
      }
  }
}

spec fn Plan.replaces_the_listed(self, paste: Paste) -> Bool {
  every cell: Size {
    @replaced.has(cell)
      == (paste.stand_in is not none
        and (any_list_replaced(@inside, cell) or any_list_replaced(@outside, cell)))
  }
}

spec fn has_replaced(made: Plan, all: Gathered, paste: Paste) -> Bool {
  made.replaces_the_listed(paste) and keep_the_replaced(made.inside, made.outside, all)
}

proof fn outcome_replaces_rightly(
  made: Plan,
  all: Gathered,
  findings: [Findings],
  paste: Paste,
  files: Contents,
) {
  require are_surveyed(findings, paste, files), all.holds(findings, findings.size)
  require has_replaced(made, all, paste)

  claim every cell: Point {
    if paste.extent.has(cell) { made.replaces_rightly(paste, files, cell) }
  } by {
    is_described(findings, paste, files, cell)
    is_called_for(made, all, findings, paste, files, paste.extent.number(cell.x, cell.y, cell.z))
  }

  claim made.lists_the_replaced(paste)

  prove every number: Size {
    if any_list_replaced(made.inside, number) or any_list_replaced(made.outside, number) {
      paste.stand_in is not none and number < paste.extent.number(0, paste.extent.height, 0)
    }
  } by {
    is_called_for(made, all, findings, paste, files, number)
  }
}

spec fn calls_for_stand_in(paste: Paste, files: Contents, number: Int) -> Bool {
  paste.stand_in is not none
    and number < paste.extent.number(0, paste.extent.height, 0)
    and every cell: Point {
      if paste.extent.has(cell) and paste.extent.number(cell.x, cell.y, cell.z) == number {
        paste.calls_for_stand_in(files, cell)
      }
    }
}

proof fn is_called_for(
  made: Plan,
  all: Gathered,
  findings: [Findings],
  paste: Paste,
  files: Contents,
  number: Size,
) {
  require are_surveyed(findings, paste, files), all.holds(findings, findings.size)
  require has_replaced(made, all, paste)

  claim if any_list_replaced(made.inside, number) or any_list_replaced(made.outside, number) {
    calls_for_stand_in(paste, files, number)
  }

  prove every batch, found in findings {
    not list_replaced(found.outside, number)
      and if list_replaced(found.inside, number) or list_replaced(found.blocked_parts, number) {
        calls_for_stand_in(paste, files, number)
      }
  } by {
    is_called_for_in_batch(findings, paste, files, batch, number)
  }
}

proof fn is_called_for_in_batch(
  findings: [Findings],
  paste: Paste,
  files: Contents,
  batch: Int,
  number: Size,
) {
  require are_surveyed(findings, paste, files), 0 <= batch < findings.size

  spec found = findings[batch]

  claim not list_replaced(found.outside, number)
  claim if list_replaced(found.inside, number) or list_replaced(found.blocked_parts, number) {
    calls_for_stand_in(paste, files, number)
  } by {
    from = batch * paste.batch_height
    to = min(from + paste.batch_height, paste.extent.height)
    cell = paste.extent.point(number)
    geometry.numbers_rise(paste.extent, cell.x, cell.y, cell.z, 0, from, 0)
    geometry.numbers_rise(paste.extent, cell.x, cell.y, cell.z, 0, to, 0)
    prove found.describe_cell(paste, files, cell)
    prove every other: Point {
      if paste.extent.has(other) and paste.extent.number(other.x, other.y, other.z) == number {
        other == cell
      }
    } by {
      geometry.numbers_differ(paste.extent, other, cell)
    }
  }
}
