// Finds the building's objects that can't simply be copied. Most are plainly whole and fit, which
// all cores can see from each part's neighbors, so only the rest are followed one at a time.
import cores
import ./geometry { Extent, Point, Side }
import ./objects { Finder, PartGrid }
import ./parts { Part, Parts, Status, Sweep, Walk }
import ./paste/setup { Overlap }

part proofs/troubles

// The part has nothing to note, and each of its joins is answered by one that's wanted.
pub spec fn is_calm(grid: PartGrid, at: Point) -> Bool {
  grid.at(at) is some(part)
    and part.status == Status {}
    and every side: Side { is_calm_on(grid, at, side) }
}

spec fn is_calm_on(grid: PartGrid, at: Point, side: Side) -> Bool {
  if grid.joins(at, side) {
    grid.is_answered(at, side) and is_wanted(grid, at.plus(side.offset()))
  }
}

pub spec fn is_wanted(grid: PartGrid, at: Point) -> Bool {
  grid.at(at) is some(part) and part.status.is_wanted
}

// The cells that have to be settled one at a time. An object is settled at its first wanted cell
// that's inside the map, or if it has none, at its first wanted cell.
pub data Starts { inside: List<Size> = [], outside: List<Size> = [] }

// The finder has finished with the object of each of these cells that's a part.
pub spec fn has_found_all(finder: Finder, cells: [Size]) -> Bool {
  finder.is_finished() and every at: Point {
    if finder.grid.at(at) is some(part) and cells.has(part.cell) { finder.has_found(at) }
  }
}

// Any search of the grid that has been to all the starts has been to this cell.
pub spec fn Starts.lead_to(self, grid: PartGrid, at: Point) -> Bool {
  every other: Finder {
    if identical(other.grid, grid)
        and has_found_all(other, @inside)
        and has_found_all(other, @outside) {
      other.has_found(at)
    }
  }
}

pub fn find_starts(edit finder: Finder, overlap: Overlap) -> Starts {
  proved require finder.is_finished() and every at: Point { not finder.has_found(at) }

  // No object that's in trouble is missed.
  claim identical(finder.grid, old finder.grid)
  claim every at: Point {
    if is_wanted(finder.grid, at) { is_calm(finder.grid, at) or result.lead_to(finder.grid, at) }
  }

  troubled = find_troubled(finder.grid)
  var starts = Starts {}
  for page, cells in troubled {
    invariant every earlier in 0..page { has_found_all(finder, troubled[earlier]) }

    starts.add_objects(cells, edit finder, overlap)
  }

  starts
}

fn Starts.add_objects(edit self, cells: [Size], edit finder: Finder, overlap: Overlap) {
  proved require finder.is_finished() and every at: Point {
    if finder.has_found(at) { @lead_to(finder.grid, at) }
  }

  claim identical(finder.grid, old finder.grid) and has_found_all(finder, cells)
  claim every at: Point {
    if (old finder).has_found(at) { finder.has_found(at) }
  }

  claim every at: Point {
    if finder.has_found(at) { @lead_to(finder.grid, at) }
  }

  for done, cell in cells {
    invariant identical(finder.grid, old finder.grid) and has_found_all(finder, cells[..done])
    invariant every at: Point {
      if (old finder).has_found(at) { finder.has_found(at) }
    }

    invariant every at: Point {
      if finder.has_found(at) { @lead_to(finder.grid, at) }
    }

    part = finder.grid.parts.find(cell) else panic("it was found among the parts")
    if finder.find_whole(part) { @add_last_object(finder, overlap) }
  }
}

// The object's first member is wanted.
inline fn Starts.add_last_object(edit self, finder: Finder, overlap: Overlap) {
  claim every at: Point {
    if finder.is_member(at) or (old self).lead_to(finder.grid, at) { @lead_to(finder.grid, at) }
  }

  var first = (not overlap.has(finder.members[0].at), finder.members[0].part.cell)
  for member in finder.members {
    invariant any each in finder.members { each.part.cell == first.1 }

    rank = (not overlap.has(member.at), member.part.cell)
    if member.part.status.is_wanted and rank < first { first = rank }
  }

  if first.0 { @outside.push(first.1) } else { @inside.push(first.1) }
  prove every at: Point {
    every other: Finder {
      if finder.is_member(at)
          and identical(other.grid, finder.grid)
          and has_found_all(other, @inside)
          and has_found_all(other, @outside) {
        other.has_found(at)
      }
    }
  } by {
    objects.is_found_whole(finder, other)
  }
}

// Unless an object has one of these parts, it's either all masked out, or can simply be copied.
// Returns a List for each page.
pub fn find_troubled(grid: PartGrid) -> List<List<Size>> {
  claim every at: Point {
    if grid.at(at) is some(part) and part.status.is_wanted and not is_calm(grid, at) {
      result.get(part.cell / grid.parts.page_cells) is some(cells) and cells.has(part.cell)
    }
  }

  pages = List.filled_by(grid.parts.page_count(), page => Size(page))
  cores.map(pages, page => troubled_parts(grid, page))
}

fn troubled_parts(grid: PartGrid, number: Size) -> List<Size> {
  claim every at: Point {
    if grid.at(at) is some(part)
        and part.cell / grid.parts.page_cells == number
        and part.status.is_wanted {
      is_calm(grid, at) or result.has(part.cell)
    }
  }

  page = grid.parts.page(number)

  // The parts come in order, and so their neighbors on any one side do too.
  var cells = List<Size>(), sweeps = [Sweep.new(); 6], walk = Walk.new()
  spec var from = 0
  loop {
    invariant are_behind(sweeps, grid.parts, grid.extent, from)
    invariant every at: Point {
      if grid.at(at) is some(part)
          and part.cell / grid.parts.page_cells == number
          and part.cell < from
          and part.status.is_wanted {
        is_calm(grid, at) or cells.has(part.cell)
      }
    }

    part = walk.next(page, proof_only(from)) else return cells
    if part.status.is_wanted and is_troubled(grid, part, edit sweeps) { cells.push(part.cell) }
    spec from = part.cell + 1
  }
}

inline fn is_troubled(grid: PartGrid, part: Part, edit sweeps: [Sweep; 6]) -> Bool {
  proved require are_behind(sweeps, grid.parts, grid.extent, part.cell)

  claim are_behind(sweeps, grid.parts, grid.extent, part.cell)
  claim every at: Point {
    if grid.at(at) == part { result == not is_calm(grid, at) }
  }

  if part.status != Status {} { return true }
  at = grid.extent.point(part.cell)
  prove every other: Point {
    if grid.at(other) == part { other == at }
  }

  for done, side in Side.all {
    invariant are_behind(sweeps, grid.parts, grid.extent, part.cell)
    invariant if grid.at(at) == part {
      every each: Side {
        if Int(each) < done { is_calm_on(grid, at, each) }
      }
    }

    if not grid.known.joins(part.block, side) { continue }
    next = at.plus(side.offset())
    if not grid.extent.has(next) { return true }
    other = sweeps[Int(side)].find(grid.parts, grid.extent.index(next)) else return true
    prove grid.at(next) == other
    if not (other.status.is_wanted and grid.known.answers(part.block, side, other.block)) {
      return true
    }
  }

  false
}
