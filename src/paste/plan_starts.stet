// Finds the cell at which each of the building's troubled objects is settled, which is what puts it
// in its place in the list.
import ../geometry { Point }
import ../objects { Finder, PartGrid }
import ../troubles { find_troubled, has_found_all, is_calm, is_wanted }
import ./setup { Overlap }

// The cells that have to be settled one at a time. An object is settled at its first wanted cell
// that's inside the map, or if it has none, at its first wanted cell.
pub data Starts { inside: List<Size> = [], outside: List<Size> = [] }

// Any search of the grid that has been to all the starts has been to this cell.
pub spec fn Starts.lead_to(self, grid: PartGrid, at: Point) -> Bool {
  every other: Finder {
    if identical(other.grid, grid)
        and has_found_all(other, @inside)
        and has_found_all(other, @outside) {
      other.has_found(at)
    }
  }
}

pub fn find_starts(edit finder: Finder, overlap: Overlap) -> Starts {
  proved require finder.is_finished() and every at: Point { not finder.has_found(at) }

  // No object that's in trouble is missed.
  claim identical(finder.grid, old finder.grid)
  claim every at: Point {
    if is_wanted(finder.grid, at) { is_calm(finder.grid, at) or result.lead_to(finder.grid, at) }
  }

  troubled = find_troubled(finder.grid)
  var starts = Starts {}
  for page, cells in troubled {
    invariant every earlier in 0..page { has_found_all(finder, troubled[earlier]) }

    starts.add_objects(cells, edit finder, overlap)
  }

  starts
}

fn Starts.add_objects(edit self, cells: [Size], edit finder: Finder, overlap: Overlap) {
  proved require finder.is_finished() and every at: Point {
    if finder.has_found(at) { @lead_to(finder.grid, at) }
  }

  claim identical(finder.grid, old finder.grid) and has_found_all(finder, cells)
  claim every at: Point {
    if (old finder).has_found(at) { finder.has_found(at) }
  }

  claim every at: Point {
    if finder.has_found(at) { @lead_to(finder.grid, at) }
  }

  for done, cell in cells {
    invariant identical(finder.grid, old finder.grid) and has_found_all(finder, cells[..done])
    invariant every at: Point {
      if (old finder).has_found(at) { finder.has_found(at) }
    }

    invariant every at: Point {
      if finder.has_found(at) { @lead_to(finder.grid, at) }
    }

    part = finder.grid.parts.find(cell) else panic("it was found among the parts")
    if finder.find_whole(part) { @add_last_object(finder, overlap) }
  }
}

// The object's first member is wanted.
inline fn Starts.add_last_object(edit self, finder: Finder, overlap: Overlap) {
  claim every at: Point {
    if finder.is_member(at) or (old self).lead_to(finder.grid, at) { @lead_to(finder.grid, at) }
  }

  var first = (not overlap.has(finder.members[0].at), finder.members[0].part.cell)
  for member in finder.members {
    invariant any each in finder.members { each.part.cell == first.1 }

    rank = (not overlap.has(member.at), member.part.cell)
    if member.part.status.is_wanted and rank < first { first = rank }
  }

  if first.0 { @outside.push(first.1) } else { @inside.push(first.1) }
  prove every at: Point {
    every other: Finder {
      if finder.is_member(at)
          and identical(other.grid, finder.grid)
          and has_found_all(other, @inside)
          and has_found_all(other, @outside) {
        other.has_found(at)
      }
    }
  } by {
    objects.is_found_whole(finder, other)
  }
}
