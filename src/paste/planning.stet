// The second pass of a paste. It settles what the survey found, and so decides all that's left out,
// replaced, removed and listed. The plan_ files are its helpers.
import ../geometry { Point, Side, Span }
import ../grid { Block }
import ../listing { Note, any_list_replaced, explain, list_replaced }
import ../objects { Finder, PartGrid }
import ../parts { Parts }
import ../troubles { has_found_all }
import ./plan_building_objects { Settler, all_are_settled, is_pasted, is_settled, keep_replaced }
import ./plan_map_objects { MapObjects }
import ./plan_starts
import ./setup { Contents, Paste }
import ./survey { Findings }

part proofs/planning

pub type Plan {
  // The list, in two halves, each with a List for each batch of the building's layers. An object's
  // notes are all in the batch where it starts.
  pub inside: List<List<Note>> = [],
  pub outside: List<List<Note>> = [],

  // The building's cells that are left out with their objects, in order.
  pub readonly parts_left_out: List<Size> = [],

  // The building's cells that get the stand-in, in order. Their own blocks are left out.
  pub readonly replaced: List<Size> = [],

  // Where the map's file has the kind of each block that's removed, in order.
  pub readonly removed: List<Size> = [],
}
  claim is_in_order(@parts_left_out) and is_in_order(@replaced) and is_in_order(@removed)

pub fn Plan.empty() -> Plan { Plan {} }

pub spec fn is_in_order(numbers: [Size]) -> Bool {
  every j in 0..numbers.size {
    every i in 0..j { numbers[i] <= numbers[j] }
  }
}

// Those of the numbers that are in `from..to`.
pub fn between(sorted: [Size], from: Int, to: Int) -> [Size] {
  proved require is_in_order(sorted)

  claim every each: Size { result.has(each) == (sorted.has(each) and from <= each < to) }

  sorted[sorted.partition_point(each => each < from)..sorted.partition_point(each => each < to)]
}

pub spec fn Plan.leaves_out(self, paste: Paste, cell: Point) -> Bool {
  number = paste.extent.number(cell.x, cell.y, cell.z)
  (any each in @parts_left_out { each == number })
    or (@inside.get(cell.y / paste.batch_height) is some(notes) and explain(notes, number))
}

// Whether this cell of the turned building goes into the new map.
pub spec fn Plan.pastes(self, paste: Paste, files: Contents, cell: Point) -> Bool {
  paste.extent.has(cell)
    and paste.overlap.has(cell)
    and paste.wants(files, cell)
    and not @leaves_out(paste, cell)
}

// Whether the stand-in goes into the new map for this cell of the turned building.
pub spec fn Plan.replaces(self, paste: Paste, cell: Point) -> Bool {
  paste.extent.has(cell)
    and any each in @replaced { each == paste.extent.number(cell.x, cell.y, cell.z) }
}

// What this cell puts in the map, if it's over it: the stand-in, its own block with its new code,
// or nothing.
pub spec fn Plan.new_block(self, paste: Paste, files: Contents, cell: Point) -> Block? {
  if paste.stand_in is some(stand_in) and @replaces(paste, cell) { return stand_in.block }
  if paste.extent.has(cell) and paste.wants(files, cell) and not @leaves_out(paste, cell) {
    paste.traits.recoded(paste.block(files, cell))
  } else {
    none
  }
}

pub spec fn Plan.writes(self, paste: Paste, files: Contents, cell: Point) -> Bool {
  paste.overlap.has(cell) and @new_block(paste, files, cell) is not none
}

// A cell gets the stand-in only if that's called for, and then always does, unless it's a part.
pub spec fn Plan.replaces_rightly(self, paste: Paste, files: Contents, cell: Point) -> Bool {
  require paste.extent.has(cell)

  if @replaces(paste, cell) {
    paste.calls_for_stand_in(files, cell)
  } else {
    not paste.calls_for_stand_in(files, cell) or paste.traits.is_joined(paste.block(files, cell))
  }
}

// Just the cells that get the stand-in are listed as replaced.
pub spec fn Plan.lists_the_replaced(self, paste: Paste) -> Bool {
  every cell: Size {
    @replaced.has(cell) == (any_list_replaced(@inside, cell) or any_list_replaced(@outside, cell))
      and if @replaced.has(cell) { cell < paste.extent.number(0, paste.extent.height, 0) }
  }
}

// Whether this byte of the map's file is the kind or the state of a block that's removed.
pub spec fn Plan.removes(self, paste: Paste, offset: Int) -> Bool {
  area = paste.inputs.map.extent.width * paste.inputs.map.extent.depth
  any kind in @removed { offset == kind or offset == kind + area }
}

pub spec fn Plan.keeps_the_rules(self, paste: Paste, files: Contents, cell: Point) -> Bool {
  require paste.extent.has(cell)

  block = paste.block(files, cell)
  number = paste.extent.number(cell.x, cell.y, cell.z)
  if @pastes(paste, files, cell) {
    // It overwrites nothing that's protected, and the rest of its object is pasted too.
    not paste.is_obstructed(files, cell) and every side: Side {
      next = cell.plus(side.offset())
      if paste.traits.joins(block, side) {
        @pastes(paste, files, next) and paste.traits.answers(block, side, paste.block(files, next))
      }
    }
  } else if paste.wants(files, cell) {
    // It's in the list, and it's either obstructed or a part of an object.
    ((any notes in @inside { explain(notes, number) })
        or any notes in @outside { explain(notes, number) })
      and (paste.is_obstructed(files, cell) or paste.traits.is_joined(block))
  } else {
    true
  }
}

// These are what `Surveyor.survey` claims to return, for each of `survey.batches` in turn.
pub spec fn are_surveyed(findings: [Findings], paste: Paste, files: Contents) -> Bool {
  any batches: List<Span> {
    survey.are_batches(batches, paste)
      and findings.size == batches.size
      and every at, found in findings { found.describe(paste, files, batches[at]) }
  }
}

// These cells of the building lie over protected objects, and the survey didn't know it.
pub data OverProtected { cells: List<Size> }

// Only following a map's object shows that it's protected. If one is, this goes on to find them
// all, and then fails with OverProtected.
pub fn plan(paste: Paste, take findings: List<Findings>) -> Plan {
  claim every files: Contents {
    every cell: Point {
      if succeeds and are_surveyed(findings, paste, files) and paste.extent.has(cell) {
        result.keeps_the_rules(paste, files, cell) and result.replaces_rightly(paste, files, cell)
      }
    }
  }

  claim every files: Contents {
    if succeeds and are_surveyed(findings, paste, files) { result.lists_the_replaced(paste) }
  }

  spec surveyed = findings
  all = gather(findings, paste.batch_height * paste.extent.area())
  spec gathered = all
  Settled { inside, outside, left_out, spared, map } = settle(paste, all)
  check_protection(paste, map, spared)
  made = Plan.new(paste, inside, outside, left_out)
  proof outcome_is_right(made, gathered, surveyed, paste)
  made
}

// The findings of all the batches. The lists of notes have a List for each batch.
data Gathered {
  parts: Parts,
  blocked: List<List<Note>> = [],
  inside: List<List<Note>> = [],
  outside: List<List<Note>> = [],
  covering: List<Size> = [],
  map_pages: Set<Size> = Set(),
}

fn gather(take findings: List<Findings>, batch_cells: Size) -> Gathered {
  claim result.parts.page_cells == batch_cells and result.holds(findings, findings.size)

  var all = Gathered { parts: Parts.new(batch_cells) }
  for at, found in take findings {
    if all.parts.page_of(found.parts.first_cell) != at { panic("the batches come in order") }
    all.parts.add(take found.parts)
    all.blocked.push(take found.blocked_parts)
    all.inside.push(take found.inside)
    all.outside.push(take found.outside)
    all.covering.extend(found.covering)
    all.map_pages.extend(found.map_pages)
  }

  all
}

// `inside` and `outside` are now the whole list. The rest is as in a Settler.
data Settled {
  inside: List<List<Note>>,
  outside: List<List<Note>>,
  left_out: List<Size>,
  spared: List<Size>,
  map: MapObjects,
}

// Decides about each object that can't simply be copied, and adds its notes to the survey's.
fn settle(paste: Paste, take all: Gathered) -> Settled {
  claim if succeeds {
    are_settled(result.inside, result.outside, result.left_out, all, all.building(paste))
      and keep_the_replaced(result.inside, result.outside, all)
  }

  var finder =
    Finder.new(PartGrid { parts: take all.parts, extent: paste.extent, known: paste.traits })
  var starts = plan_starts.find_starts(edit finder, paste.overlap)
  spec troubled = starts
  starts.inside.append(take all.covering)
  starts.inside.sort_by_int(cell => cell)
  starts.outside.sort_by_int(cell => cell)

  var settler = Settler {
    finder: Finder.new(finder.into_grid()),
    blocked: take all.blocked,
    map: MapObjects.new(paste, all.map_pages.keys()),
  }

  var inside = take all.inside, outside = take all.outside
  settler.settle_among(paste, starts.inside, edit inside)
  settler.settle_among(paste, starts.outside, edit outside)
  prove has_found_all(settler.finder, troubled.inside)
    and has_found_all(settler.finder, troubled.outside)
  proof all_are_settled(settler)

  Settler { left_out, spared, map, .. } = take settler
  Settled { inside, outside, left_out, spared, map }
}

// A cell that's left out with its object is still a collision if it's over a protected one.
fn check_protection(paste: Paste, take map: MapObjects, spared: [Size]) {
  over_protected = map.finish(paste, spared)
  if not over_protected.is_empty() { fail OverProtected { cells: over_protected } }
}

// Adds the sorted cells and offsets that the writing pass looks things up in.
fn Plan.new(
  paste: Paste,
  take inside: List<List<Note>>,
  take outside: List<List<Note>>,
  take left_out: List<Size>,
) -> Plan {
  claim result.inside == inside and result.outside == outside and result.replaces_the_listed(paste)
  claim every cell: Size { result.parts_left_out.has(cell) == left_out.has(cell) }

  var parts_left_out = left_out
  parts_left_out.sort_by_int(cell => cell)
  removed = removed_offsets(paste, inside)
  replaced: List<Size> = if paste.stand_in is none { [] } else { replaced_cells(inside, outside) }
  Plan { inside, outside, parts_left_out, replaced, removed }
}

// It goes by the whole list, so that each `replaced` line has its stand-in.
fn replaced_cells(inside: [List<Note>], outside: [List<Note>]) -> List<Size> {
  claim is_in_order(result)
  claim every cell: Size {
    result.has(cell) == (any_list_replaced(inside, cell) or any_list_replaced(outside, cell))
  }

  var cells = List<Size>()
  add_replaced(inside, edit cells)
  add_replaced(outside, edit cells)
  cells.sort_by_int(cell => cell)
  cells
}

fn add_replaced(batches: [List<Note>], edit cells: List<Size>) {
  claim every cell: Size {
    cells.has(cell) == ((old cells).has(cell) or any_list_replaced(batches, cell))
  }

  for notes in batches {
    for note in notes {
      if note.reason is :replaced(_) { cells.push(note.cell) }
    }
  }
}

fn removed_offsets(paste: Paste, batches: [List<Note>]) -> List<Size> {
  claim is_in_order(result)

  var offsets = List<Size>()
  map = paste.map().extent
  for notes in batches {
    for note in notes {
      if note.reason is :removed { offsets.push(grid.kind_offset(map, map.point(note.cell))) }
    }
  }

  offsets.sort_by_int(offset => offset)
  offsets
}
