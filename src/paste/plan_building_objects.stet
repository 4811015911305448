// Decides whether each of the building's objects is pasted whole or left out whole, one at a time.
import ../geometry { Point, Side }
import ../listing { Note, Reason, any_list_replaced, explain, list_replaced }
import ../objects { Finder, PartGrid }
import ../parts { Part }
import ../stopping { Pace }
import ../troubles { has_found_all }
import ./plan_map_objects { MapObjects }
import ./setup { Paste }

part proofs/plan_building_objects

pub spec fn is_pasted(grid: PartGrid, left_out: [Size], at: Point) -> Bool {
  grid.at(at) is some(part) and part.status.is_ready() and not left_out.has(part.cell)
}

// A part that's blocked is left out, and one that's pasted has all of its partners pasted too.
pub spec fn is_settled(grid: PartGrid, left_out: [Size], at: Point) -> Bool {
  (if grid.at(at) is some(part) and part.status.is_wanted and part.status.is_blocked {
    left_out.has(part.cell)
  })
    and every side: Side {
      if is_pasted(grid, left_out, at) and grid.joins(at, side) {
        grid.is_answered(at, side) and is_pasted(grid, left_out, at.plus(side.offset()))
      }
    }
}

// `blocked` has a List for each of the building's pages. `spared` is those of `left_out` that would
// have covered a part of an object in the map, but aren't written.
pub data Settler {
  finder: Finder,
  blocked: List<List<Note>>,
  map: MapObjects,
  left_out: List<Size> = [],
  spared: List<Size> = [],
  pace: Pace = Pace.new(),
}

// Each object that it has found is settled, and nothing else is left out.
pub spec fn Settler.is_sound(self) -> Bool {
  @finder.is_finished()
    and (every cell in @left_out { @finder.grid.parts.get(cell) is not none })
    and every at: Point {
      if @finder.has_found(at) {
        is_settled(@finder.grid, @left_out, at)
      } else {
        if @finder.grid.at(at) is some(part) { not @left_out.has(part.cell) }
      }
    }
}

pub spec fn Settler.follows(self, was: Settler) -> Bool {
  @is_sound()
    and identical(@finder.grid, was.finder.grid)
    and identical(@blocked, was.blocked)
    and (every at: Point {
      if was.finder.has_found(at) { @finder.has_found(at) }
    })
    and every cell in was.left_out { @left_out.has(cell) }
}

// The cell is listed as replaced if it was before, and otherwise only if it's so in `blocked`.
pub spec fn keep_replaced(had: [Note], notes: [Note], blocked: [List<Note>], cell: Int) -> Bool {
  if list_replaced(had, cell) {
    list_replaced(notes, cell)
  } else {
    not list_replaced(notes, cell) or any_list_replaced(blocked, cell)
  }
}

// The same, for a List of notes for each batch.
pub spec fn are_all_listed(
  had: [List<Note>],
  batches: [List<Note>],
  was: Settler,
  now: Settler,
) -> Bool {
  batches.size == had.size and every cell: Size {
    (every batch, notes in batches {
      keep_replaced(had[batch], notes, was.blocked, cell)
        and (if explain(had[batch], cell) { explain(notes, cell) })
        and if explain(notes, cell) { explain(had[batch], cell) or now.left_out.has(cell) }
    })
      and if now.left_out.has(cell) {
        was.left_out.has(cell) or any notes in batches { explain(notes, cell) }
      }
  }
}

// Settles each of `starts`, and puts its notes in their place among those of single cells.
pub fn Settler.settle_among(edit self, paste: Paste, starts: [Size], edit batches: [List<Note>]) {
  proved require @is_sound()

  claim if succeeds { @follows(old self) and has_found_all(@finder, starts) }
  claim if succeeds { are_all_listed(old batches, batches, old self, self) }

  page_cells = @finder.grid.parts.page_cells
  var from: Size = 0
  while from < starts.size {
    batch = starts[from] / page_cells
    to = from
      + (starts[from..].find_where(cell => cell / page_cells != batch) else starts.size - from)
    @settle_batch(paste, starts[from..to], edit batches[batch])
    from = to
  }
}

fn Settler.settle_batch(edit self, paste: Paste, starts: [Size], edit notes: List<Note>) {
  proved require @is_sound()

  claim if succeeds { @follows(old self) and has_found_all(@finder, starts) }
  claim if succeeds { are_listed(old notes, notes, old self, self) }

  singles = replace(edit notes, [])
  var done: Size = 0
  for start in starts {
    invariant done <= singles.size and are_listed(singles[..done], notes, old self, self)

    // A stand-in's own note comes before those of what it removes.
    while done < singles.size and singles[done].cell <= start {
      notes.push(singles[done])
      done += 1
    }

    @pace.step()
    @settle(paste, start, edit notes)
  }

  notes.extend(singles[done..])
}

// Makes room for the whole of the object that starts at `cell`, or lists all its wanted cells.
fn Settler.settle(edit self, paste: Paste, cell: Size, edit notes: List<Note>) {
  proved require @is_sound()

  claim if succeeds { @follows(old self) and has_found_all(@finder, [cell]) }
  claim if succeeds { are_listed(old notes, notes, old self, self) }

  proof objects.cells_differ(@finder.grid)
  part = @finder.grid.parts.find(cell)
    else return @map.remove(paste, paste.extent.point(cell).plus(paste.at), edit notes)

  if not @finder.find_whole(part) { panic("an object has only one start") }
  proof objects.splits_no_object(@finder)
  goes_in = @finder.is_whole and @finder.members.all(member => member.part.status.is_ready())
  if goes_in {
    prove every at: Point {
      if @finder.is_member(at) { is_pasted(@finder.grid, @left_out, at) }
    }

    prove @is_sound()
  } else {
    // Only parts are left out. The prover doesn't always find this by itself.
    prove every member in @finder.members { @finder.grid.parts.get(member.part.cell) is not none }

    @leave_out_last(paste, edit notes)
    prove every each in @left_out { @finder.grid.parts.get(each) is not none }
    prove every at: Point {
      if @finder.is_member(at) {
        not is_pasted(@finder.grid, @left_out, at) and is_settled(@finder.grid, @left_out, at)
      }
    }

    prove every at: Point {
      if @finder.grid.at(at) is some(each) and not @finder.is_member(at) {
        @left_out.has(each.cell) == (old @left_out).has(each.cell)
      }
    }
  }

  @remove_covered(paste, goes_in, edit notes)
}

inline fn Settler.leave_out_last(edit self, paste: Paste, edit notes: List<Note>) {
  claim identical(@blocked, old @blocked)
  claim identical(@finder, old @finder) and are_listed(old notes, notes, old self, self)
  claim every cell: Size {
    @left_out.has(cell) == ((old @left_out).has(cell) or wants(@finder.members, cell))
  }

  for member in @finder.members {
    @pace.step()
    if not member.part.status.is_wanted { continue }
    notes.push(@note_for(paste, member.part))
    @left_out.push(member.part.cell)
  }
}

// Removes the map's objects that the last object's cells cover, where those cells are written.
// That's all of them if the object goes in, and otherwise just those that get the stand-in.
inline fn Settler.remove_covered(edit self, paste: Paste, goes_in: Bool, edit notes: List<Note>) {
  claim say_the_same(old notes, notes)

  for member in @finder.members {
    if not member.part.status.covers { continue }
    if goes_in or member.part.status.is_blocked {
      @map.remove(paste, member.at.plus(paste.at), edit notes)
    } else {
      @spared.push(member.part.cell)
    }
  }
}

// For a part of the last object that was found.
fn Settler.note_for(self, paste: Paste, part: Part) -> Note {
  claim result.leaves_out(part.cell)
  claim if result.reason is :replaced(_) { any_list_replaced(@blocked, part.cell) }

  if part.status.is_blocked {
    notes = @blocked[@finder.grid.parts.page_of(part.cell)]
    note = notes[notes.partition_point(each => each.cell < part.cell)]
    if not note.leaves_out(part.cell) { panic("the survey gave each blocked part a reason") }
    return note
  }

  reason: Reason = if @finder.is_whole { :partner } else { :broken }
  Note { cell: part.cell, reason, block: paste.traits.recoded(part.block) }
}
