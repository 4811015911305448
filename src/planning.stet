// Settles what the survey found, and so decides all that a paste leaves out, removes and lists.
// Most objects are plainly whole and fit, so only the rest are followed one at a time.
import ./geometry { Extent, Side }
import ./grid
import ./jobs
import ./listing { Note, Reason }
import ./map_objects { MapObjects }
import ./objects { Finder, Member, PartGrid }
import ./parts { Part, Parts, Sweep, Walk }
import ./placing { Paste }
import ./slab
import ./survey { Findings }

pub type Plan {
  // The list, in two halves, each with a List for each batch of the building's layers. An object's
  // notes are all in the batch where it starts.
  pub inside: List<List<Note>> = [],
  pub outside: List<List<Note>> = [],

  // The building's cells that are left out with their objects, in order.
  pub readonly parts_left_out: List<Size> = [],

  // Where the map's file has the kind of each block that's removed, in order.
  pub readonly removed: List<Size> = [],
}
  claim is_in_order(@parts_left_out) and is_in_order(@removed)

pub fn Plan.empty() -> Plan { Plan {} }

pub spec fn is_in_order(numbers: [Size]) -> Bool {
  every j in 0..numbers.size {
    every i in 0..j { numbers[i] <= numbers[j] }
  }
}

pub fn plan(paste: Paste, take findings: List<Findings>) -> Plan {
  var building = Parts.new(slab.batch_height(paste.extent, paste.sizes) * paste.extent.area())
  var blocked = List<List<Note>>(), inside = List<List<Note>>(), outside = List<List<Note>>()
  var starts = Starts {}, map_pages = Set<Size>()
  for found in take findings {
    building.add(take found.parts)
    blocked.push(take found.blocked_parts)
    inside.push(take found.inside)
    outside.push(take found.outside)
    starts.inside.extend(found.covering)
    map_pages.extend(found.map_pages)
  }

  var finder = Finder.new(PartGrid { parts: building, extent: paste.extent, known: paste.traits })
  starts.add_troubled_objects(paste, edit finder)
  var settler = Settler {
    finder: Finder.new(finder.into_grid()),
    blocked,
    map: MapObjects.new(paste, map_pages.keys()),
  }

  settler.settle_among(paste, starts.inside, edit inside)
  settler.settle_among(paste, starts.outside, edit outside)

  var parts_left_out = take settler.left_out, removed = List<Size>()
  map = paste.map().extent
  for notes in inside {
    for note in notes {
      if note.reason is :removed { removed.push(grid.kind_offset(map, map.point(note.cell))) }
    }
  }

  parts_left_out.sort_by_int(cell => cell)
  removed.sort_by_int(offset => offset)
  Plan { inside, outside, parts_left_out, removed }
}

// The cells that have to be settled one at a time. An object is settled at its first wanted cell
// that's inside the map, or if it has none, at its first wanted cell.
type Starts { inside: List<Size> = [], outside: List<Size> = [] }

fn Starts.add_troubled_objects(edit self, paste: Paste, edit finder: Finder) {
  troubled = jobs.map(
    finder.grid.parts.page_count(),
    () => (),
    (edit _, page) => troubled_parts(paste, finder.grid.parts, page),
  )
  for cells in troubled {
    for cell in cells {
      part = finder.grid.parts.find(cell) else panic("it was found among the parts")
      if not find_object(edit finder, part) { continue }
      var first = (not paste.overlap.has(finder.members[0].at), cell)
      for member in finder.members {
        rank = (not paste.overlap.has(member.at), member.part.cell)
        if member.part.fate.is_wanted and rank < first { first = rank }
      }

      if first.0 { @outside.push(first.1) } else { @inside.push(first.1) }
    }
  }

  @inside.sort_by_int(cell => cell)
  @outside.sort_by_int(cell => cell)
}

// Returns false if the part's object has been found already.
inline fn find_object(edit finder: Finder, part: Part) -> Bool {
  proved require finder.grid.parts.get(part.cell) == part

  at = finder.grid.extent.point(part.cell)
  if not finder.grid.extent.has(at) { panic("a part is in its grid") }
  if not finder.begin(Member { at, part }) { return false }
  if finder.spread() is not none { panic("all of the building's pages are there") }
  true
}

// Unless an object has one of these, it's either all masked out, or can simply be copied.
fn troubled_parts(paste: Paste, building: Parts, number: Size) -> List<Size> {
  page = building.page(number)

  // The parts come in order, and so their neighbors on any one side do too.
  var cells = List<Size>(), sweeps = [Sweep.new(); 6], walk = Walk.new()
  spec var from = 0
  loop {
    invariant walk.is_at(page, from)
    invariant are_behind(sweeps, building, paste.extent, from)

    part = walk.next(page, proof_only(from)) else return cells
    if part.fate.is_wanted and is_troubled(paste, building, part, edit sweeps) {
      cells.push(part.cell)
    }

    spec from = part.cell + 1
  }
}

// Each side's sweep can still find the neighbors of the cells from this one on.
spec fn are_behind(sweeps: [Sweep; 6], building: Parts, extent: Extent, from: Int) -> Bool {
  every side: Side {
    every cell: Size {
      if cell >= from + extent.number(side.x, side.y, side.z) {
        sweeps[Int(side)].can_find(building, cell)
      }
    }
  }
}

inline fn is_troubled(paste: Paste, building: Parts, part: Part, edit sweeps: [Sweep; 6]) -> Bool {
  proved require are_behind(sweeps, building, paste.extent, part.cell)

  claim are_behind(sweeps, building, paste.extent, part.cell)

  if part.fate is not :fits { return true }
  at = paste.extent.point(part.cell)
  for side in Side.all {
    invariant are_behind(sweeps, building, paste.extent, part.cell)

    if not paste.traits.joins(part.block, side) { continue }
    next = at.plus(side.offset())
    if not paste.extent.has(next) { return true }
    prove paste.extent.index(next) == part.cell + paste.extent.number(side.x, side.y, side.z)
    other = sweeps[Int(side)].find(building, paste.extent.index(next)) else return true
    if not (other.fate.is_wanted and paste.traits.answers(part.block, side, other.block)) {
      return true
    }
  }

  false
}

// `blocked` has a List for each of the building's pages.
type Settler {
  finder: Finder,
  blocked: List<List<Note>>,
  map: MapObjects,
  left_out: List<Size> = [],
}

// Settles each of `starts`, and puts its notes in their place among those of single cells.
fn Settler.settle_among(edit self, paste: Paste, starts: [Size], edit batches: [List<Note>]) {
  page_cells = @finder.grid.parts.page_cells
  for in_batch in starts.chunks_by(cell => cell / page_cells) {
    edit notes = batches[in_batch[0] / page_cells]
    singles = replace(edit notes, [])
    var done: Size = 0
    for start in in_batch {
      while done < singles.size and singles[done].cell < start {
        notes.push(singles[done])
        done += 1
      }

      @settle(paste, start, edit notes)
    }

    notes.extend(singles[done..])
  }
}

// Makes room for the whole of the object that starts at `cell`, or lists all its wanted cells.
fn Settler.settle(edit self, paste: Paste, cell: Size, edit notes: List<Note>) {
  part = @finder.grid.parts.find(cell)
    else return @map.remove(paste, paste.extent.point(cell).plus(paste.at), edit notes)

  if not find_object(edit @finder, part) { panic("an object has only one start") }
  if @finder.is_whole and @finder.members.all(member => member.part.fate is :fits | :covers) {
    for member in @finder.members {
      if member.part.fate is :covers { @map.remove(paste, member.at.plus(paste.at), edit notes) }
    }

    return
  }

  for member in @finder.members {
    if not member.part.fate.is_wanted { continue }
    notes.push(@note_for(paste, member.part))
    @left_out.push(member.part.cell)
  }
}

// For a part of the last object that was found.
fn Settler.note_for(self, paste: Paste, part: Part) -> Note {
  if part.fate is :blocked {
    notes = @blocked[@finder.grid.parts.page_of(part.cell)]
    return notes[notes.partition_point(note => note.cell < part.cell)]
  }

  reason: Reason = if @finder.is_whole { :partner } else { :broken }
  Note { cell: part.cell, reason, block: paste.traits.recoded(part.block) }
}
