// Decides which of a box's wanted blocks stay in the map, and why.
import ./listing { Note, Reason }
import ./objects { Finder, PartGrid }
import ./parts { Parts }
import ./scanning { Scan }
import ./selection { Selection }
import ./troubles

// Returns a note for each wanted block that stays, in the order of the frame's cells.
pub fn sift(chosen: Selection, take scans: List<Scan>) -> List<Note> {
  var parts = Parts.new(chosen.sizes.page_cells), notes = List<Note>()
  for found in take scans {
    parts.add(take found.parts)
    notes.extend(found.unknown)
  }

  var finder = Finder.new(PartGrid { parts, extent: chosen.frame.extent, known: chosen.traits })
  troubled = troubles.find_troubled(finder.grid)
  for cells in troubled { leave_objects(chosen, cells, edit finder, edit notes) }
  notes.sort_by_int(note => note.cell)
  notes
}

// Lists the wanted cells of each of these parts' objects, unless that's been done.
fn leave_objects(chosen: Selection, cells: [Size], edit finder: Finder, edit notes: List<Note>) {
  for cell in cells {
    part = finder.grid.parts.find(cell) else panic("it was found among the parts")
    if finder.find_whole(part) { leave_last_object(chosen, finder, edit notes) }
  }
}

inline fn leave_last_object(chosen: Selection, finder: Finder, edit notes: List<Note>) {
  reason = reason_for(chosen, finder)
  for member in finder.members {
    part = member.part
    if part.fate.is_wanted {
      notes.push(Note { cell: part.cell, reason, block: part.block })
    }
  }
}

// For the last object that was found, which is in trouble.
fn reason_for(chosen: Selection, finder: Finder) -> Reason {
  if finder.members.any(member => not chosen.box.has(member.at.plus(chosen.frame.at))) {
    :edge
  } else if finder.is_whole {
    :partner
  } else {
    :broken
  }
}
