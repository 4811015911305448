// Finds the objects in a building or a box that need a closer look. Most are plainly whole and have
// nothing to note, which all cores can see from each part's neighbors, so only the rest are
// followed one at a time.
import cores
import ./geometry { Extent, Point, Side }
import ./objects { Finder, PartGrid }
import ./parts { Part, Parts, Status, Sweep, Walk }

part proofs/troubles

// The part has nothing to note, and each of its joins is answered by one that's wanted.
pub spec fn is_calm(grid: PartGrid, at: Point) -> Bool {
  grid.at(at) is some(part)
    and part.status == Status {}
    and every side: Side { is_calm_on(grid, at, side) }
}

spec fn is_calm_on(grid: PartGrid, at: Point, side: Side) -> Bool {
  if grid.joins(at, side) {
    grid.is_answered(at, side) and is_wanted(grid, at.plus(side.offset()))
  }
}

pub spec fn is_wanted(grid: PartGrid, at: Point) -> Bool {
  grid.at(at) is some(part) and part.status.is_wanted
}

// The finder has finished with the object of each of these cells that's a part.
pub spec fn has_found_all(finder: Finder, cells: [Size]) -> Bool {
  finder.is_finished() and every at: Point {
    if finder.grid.at(at) is some(part) and cells.has(part.cell) { finder.has_found(at) }
  }
}

// Unless an object has one of these parts, either none of it is wanted, or all of it can simply be
// pasted or taken. Returns a List for each page.
pub fn find_troubled(grid: PartGrid) -> List<List<Size>> {
  claim every at: Point {
    if grid.at(at) is some(part) and part.status.is_wanted and not is_calm(grid, at) {
      result.get(part.cell / grid.parts.page_cells) is some(cells) and cells.has(part.cell)
    }
  }

  pages = List.filled_by(grid.parts.page_count(), page => Size(page))
  cores.map(pages, page => troubled_parts(grid, page))
}

fn troubled_parts(grid: PartGrid, number: Size) -> List<Size> {
  claim every at: Point {
    if grid.at(at) is some(part)
        and part.cell / grid.parts.page_cells == number
        and part.status.is_wanted {
      is_calm(grid, at) or result.has(part.cell)
    }
  }

  page = grid.parts.page(number)

  // The parts come in order, and so their neighbors on any one side do too.
  var cells = List<Size>(), sweeps = [Sweep.new(); 6], walk = Walk.new()
  spec var from = 0
  loop {
    invariant are_behind(sweeps, grid.parts, grid.extent, from)
    invariant every at: Point {
      if grid.at(at) is some(part)
          and part.cell / grid.parts.page_cells == number
          and part.cell < from
          and part.status.is_wanted {
        is_calm(grid, at) or cells.has(part.cell)
      }
    }

    part = walk.next(page, proof_only(from)) else return cells
    if part.status.is_wanted and is_troubled(grid, part, edit sweeps) { cells.push(part.cell) }
    spec from = part.cell + 1
  }
}

inline fn is_troubled(grid: PartGrid, part: Part, edit sweeps: [Sweep; 6]) -> Bool {
  proved require are_behind(sweeps, grid.parts, grid.extent, part.cell)

  claim are_behind(sweeps, grid.parts, grid.extent, part.cell)
  claim every at: Point {
    if grid.at(at) == part { result == not is_calm(grid, at) }
  }

  if part.status != Status {} { return true }
  at = grid.extent.point(part.cell)
  prove every other: Point {
    if grid.at(other) == part { other == at }
  }

  for done, side in Side.all {
    invariant are_behind(sweeps, grid.parts, grid.extent, part.cell)
    invariant if grid.at(at) == part {
      every each: Side {
        if Int(each) < done { is_calm_on(grid, at, each) }
      }
    }

    if not grid.known.joins(part.block, side) { continue }
    next = at.plus(side.offset())
    if not grid.extent.has(next) { return true }
    other = sweeps[Int(side)].find(grid.parts, grid.extent.index(next)) else return true
    prove grid.at(next) == other
    if not (other.status.is_wanted and grid.known.answers(part.block, side, other.block)) {
      return true
    }
  }

  false
}
