// The second pass of `copy` and `erase`. It decides which of a box's wanted blocks stay in the map,
// and why.
import ../geometry { Point, Side }
import ../listing { Note, Reason, mention }
import ../objects { Finder, PartGrid }
import ../parts { Parts }
import ../troubles { has_found_all }
import ./selection { Contents, Selection }
import ./survey { Scan }

part proofs/planning

pub spec fn keeps_the_rules(
  chosen: Selection,
  files: Contents,
  staying: [Note],
  place: Point,
) -> Bool {
  require chosen.frame.has(place)

  block = chosen.block(files, place)
  if chosen.takes(files, staying, place) {
    // The table has its code, and the rest of its object is there and is taken too.
    not chosen.traits.lacks_code(block) and every side: Side {
      next = place.plus(side.offset())
      if chosen.traits.joins(block, side) {
        chosen.takes(files, staying, next)
          and chosen.traits.answers(block, side, chosen.block(files, next))
      }
    }
  } else if chosen.lists(staying, place) {
    chosen.wants(files, place)
      and (chosen.traits.lacks_code(block) or chosen.traits.is_joined(block))
  } else {
    true
  }
}

// These are what `Scanner.scan` claims to return, for each of the frame's pages in turn.
pub spec fn are_scanned(scans: [Scan], chosen: Selection, files: Contents) -> Bool {
  size = chosen.sizes.page_cells
  end = chosen.frame.extent.number(0, chosen.frame.extent.height, 0)
  end <= min(scans.size * size, 1 << 56) and every page, found in scans {
    to = min(page * size + size, end)
    found.is_within(page * size, to) and found.describes(chosen, files, page * size, to)
  }
}

// Returns a note for each wanted block that stays, in the order of the frame's cells.
pub fn find_staying(chosen: Selection, take scans: List<Scan>) -> List<Note> {
  claim listing.are_in_order(result)
  claim every files: Contents {
    every place: Point {
      if are_scanned(scans, chosen, files) and chosen.frame.has(place) {
        keeps_the_rules(chosen, files, result, place)
      }
    }
  }

  spec scanned = scans
  var all = gather(scans, chosen.sizes.page_cells)
  spec gathered = all
  found = PartGrid { parts: take all.parts, extent: chosen.frame.extent, known: chosen.traits }
  spec grid = found
  var notes = leave_troubled(chosen, found)
  spec of_parts = notes
  notes.append(take all.lacking_code)
  notes.sort_by_int(note => note.cell)
  prove every files: Contents {
    every place: Point {
      if are_scanned(scanned, chosen, files) and chosen.frame.has(place) {
        keeps_the_rules(chosen, files, notes, place)
      }
    }
  } by {
    is_gathered(gathered, scanned, chosen, files)
    outcome_keeps_the_rules(notes, of_parts, gathered, grid, chosen, files, place)
  }

  notes
}

// What's in all the pages.
data Gathered { parts: Parts, lacking_code: List<Note> = [] }

fn gather(take scans: List<Scan>, page_cells: Size) -> Gathered {
  claim result.parts.page_cells == page_cells and result.holds(scans, scans.size)

  var all = Gathered { parts: Parts.new(page_cells) }
  for page, found in take scans {
    if all.parts.page_of(found.parts.first_cell) != page { panic("the pages come in order") }
    all.parts.add(take found.parts)
    all.lacking_code.append(take found.lacking_code)
  }

  all
}

// Lists the wanted cells of each object that has a loose join, or a cell that isn't wanted.
fn leave_troubled(chosen: Selection, take grid: PartGrid) -> List<Note> {
  claim every at: Point { is_settled(grid, result, at) }

  troubled = troubles.find_troubled(grid)
  var finder = Finder.new(grid), notes = List<Note>()
  for page, cells in troubled {
    // An object is listed as it's found, so none is ever listed in part.
    invariant identical(finder.grid, old grid) and lists_the_found(notes, finder)
    invariant every earlier in 0..page { has_found_all(finder, troubled[earlier]) }

    leave_objects(chosen, cells, edit finder, edit notes)
  }

  proof all_are_settled(finder, notes)
  notes
}

// Lists the wanted cells of each of these parts' objects, unless that's been done.
fn leave_objects(chosen: Selection, cells: [Size], edit finder: Finder, edit notes: List<Note>) {
  proved require lists_the_found(notes, finder)

  claim identical(finder.grid, old finder.grid)
    and lists_the_found(notes, finder)
    and has_found_all(finder, cells)
  claim every at: Point {
    if (old finder).has_found(at) { finder.has_found(at) }
  }

  for done, cell in cells {
    invariant identical(finder.grid, old finder.grid)
      and lists_the_found(notes, finder)
      and has_found_all(finder, cells[..done])

    proof objects.cells_differ(finder.grid)
    part = finder.grid.parts.find(cell) else panic("it was found among the parts")
    if not finder.find_whole(part) { continue }

    // The prover takes a long search to find this by itself.
    prove every at: Point {
      if finder.grid.at(at) is some(each) {
        has_wanted(finder.members, each.cell) == (each.status.is_wanted and finder.is_member(at))
      }
    }

    leave_last_object(chosen, finder, edit notes)
  }
}

inline fn leave_last_object(chosen: Selection, finder: Finder, edit notes: List<Note>) {
  claim every cell: Int {
    mention(notes, cell) == (mention(old notes, cell) or has_wanted(finder.members, cell))
  }

  reason = reason_for(chosen, finder)
  for member in finder.members {
    part = member.part
    if part.status.is_wanted {
      notes.push(Note { cell: part.cell, reason, block: part.block })
    }
  }
}

// For the last object that was found, which is in trouble.
fn reason_for(chosen: Selection, finder: Finder) -> Reason {
  if finder.members.any(member => not chosen.box.has(member.at.plus(chosen.frame.at))) {
    :edge
  } else if finder.is_whole {
    :partner
  } else {
    :broken
  }
}
