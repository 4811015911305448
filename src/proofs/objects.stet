// What a Finder keeps true, and the lemmas that the claims in objects.stet need.
part of objects

spec fn is_seen(grid: PartGrid, seen: BitSet, point: Point) -> Bool {
  grid.at(point) is some(part) and seen.has(part.number)
}

spec fn is_among(members: [Member], point: Point) -> Bool {
  any member in members { member.at == point }
}

// The members are parts of one object, and none is there twice. All of each earlier object has been
// seen, and none of it is among them.
spec fn is_sound(grid: PartGrid, members: [Member], seen: BitSet) -> Bool {
  (every member in members {
    grid.at(member.at) == member.part and seen.has(member.part.number)
  })
    and (every j in 0..members.size {
      every i in 0..j { members[i].part.number != members[j].part.number }
    })
    and (every j in 1..members.size {
      any i in 0..j {
        any side: Side { grid.links(members[i].at, side, members[j].at) }
      }
    })
    and (every number: Int {
      if seen.has(number) { number < grid.parts.count }
    })
    and every a: Point {
      every side: Side {
        if is_seen(grid, seen, a) and not is_among(members, a) and grid.joins(a, side) {
          grid.knows(a, side) and every b: Point {
            if grid.links(a, side, b) { is_seen(grid, seen, b) and not is_among(members, b) }
          }
        }
      }
    }
}

spec fn is_followed(grid: PartGrid, members: [Member], a: Point, side: Side) -> Bool {
  if grid.joins(a, side) {
    grid.knows(a, side) and every b: Point {
      if grid.links(a, side, b) { is_among(members, b) }
    }
  }
}

// Each partner of the first `done` members is a member, and `is_whole` says if they have them all.
spec fn has_followed(grid: PartGrid, members: [Member], done: Int, is_whole: Bool) -> Bool {
  done <= members.size
    and (every i in 0..done {
      every side: Side { is_followed(grid, members, members[i].at, side) }
    })
    and is_whole == every i in 0..done {
      every side: Side {
        if grid.joins(members[i].at, side) { grid.is_answered(members[i].at, side) }
      }
    }
}

spec fn has_met_unknown(grid: PartGrid, members: [Member], done: Int) -> Bool {
  any i in 0..min(done, members.size) {
    any side: Side { grid.joins_unknown(members[i].at, side) }
  }
}

// The members that have been added are just the cells that have been newly seen.
spec fn has_grown(
  grid: PartGrid,
  had: [Member],
  had_seen: BitSet,
  members: [Member],
  seen: BitSet,
) -> Bool {
  had.is_prefix_of(members) and every point: Point {
    is_seen(grid, seen, point) == (is_among(members, point) or is_seen(grid, had_seen, point))
      and if is_among(members, point) and is_seen(grid, had_seen, point) { is_among(had, point) }
  }
}

pub proof fn links_go_both_ways(grid: PartGrid) {
  claim every a: Point {
    every side: Side {
      every b: Point {
        if grid.links(a, side, b) { grid.links(b, side.opposite(), a) }
      }
    }
  }
}

proof fn numbers_differ(grid: PartGrid) {
  claim every point: Point {
    if grid.at(point) is some(part) { 0 <= part.number < grid.parts.count }
  }

  claim every a: Point {
    every b: Point {
      if grid.at(a) is some(first)
          and grid.at(b) is some(second)
          and first.number == second.number {
        a == b
      }
    }
  } by {
    parts.numbers_differ(
      grid.parts,
      grid.extent.number(a.x, a.y, a.z),
      grid.extent.number(b.x, b.y, b.z),
    )
    geometry.numbers_differ(grid.extent, a, b)
  }
}

pub proof fn cells_differ(grid: PartGrid) {
  claim every at: Point {
    if grid.at(at) is some(part) { part.cell == grid.extent.number(at.x, at.y, at.z) }
  }

  claim every a: Point {
    every b: Point {
      if grid.at(a) is some(first) and grid.at(b) is some(second) and first.cell == second.cell {
        a == b
      }
    }
  }
}

// A search that has finished never has just one of two cells that are linked.
pub proof fn splits_no_object(finder: Finder) {
  require finder.is_finished()

  claim every a: Point {
    every side: Side {
      every b: Point {
        if finder.grid.links(a, side, b) {
          finder.has_found(a) == finder.has_found(b) and finder.is_member(a) == finder.is_member(b)
        }
      }
    }
  } by {
    links_go_both_ways(finder.grid)
  }
}

pub proof fn joins_no_unknown(finder: Finder) {
  require finder.is_finished(), not finder.joins_unknown

  claim every member in finder.members {
    every side: Side { not finder.grid.joins_unknown(member.at, side) }
  }
}

// Another search has found all of this one's last object, or none of it.
pub proof fn is_found_whole(finder: Finder, other: Finder) {
  require identical(other.grid, finder.grid), other.is_finished()

  claim every j in 0..finder.members.size {
    other.has_found(finder.members[j].at) == other.has_found(finder.members[0].at)
  } by {
    goes_with_the_first(finder, other, j)
  }
}

proof fn goes_with_the_first(finder: Finder, other: Finder, j: Int) {
  require identical(other.grid, finder.grid), other.is_finished(), 0 <= j < finder.members.size
  decreases j

  claim other.has_found(finder.members[j].at) == other.has_found(finder.members[0].at)

  splits_no_object(other)
  prove every i in 0..j {
    other.has_found(finder.members[i].at) == other.has_found(finder.members[0].at)
  } by {
    goes_with_the_first(finder, other, i)
  }
}

proof fn members_are_few(grid: PartGrid, members: [Member], seen: BitSet) {
  require is_sound(grid, members, seen)

  claim members.size <= grid.parts.count

  pigeonhole_in_range(members, member => member.part.number, 0, grid.parts.count)
}

proof fn new_page_changes_nothing(
  was: PartGrid,
  now: PartGrid,
  members: [Member],
  seen: BitSet,
  done: Int,
  is_whole: Bool,
) {
  require was.extent == now.extent, identical(was.known, now.known), now.parts.extends(was.parts)
  require is_sound(was, members, seen), has_followed(was, members, done, is_whole)

  claim is_sound(now, members, seen) and has_followed(now, members, done, is_whole)
  claim has_met_unknown(now, members, done) == has_met_unknown(was, members, done)

  prove every point: Point {
    if was.at(point) is not none { now.at(point) == was.at(point) }
  }

  prove every point: Point { is_seen(now, seen, point) == is_seen(was, seen, point) }
  prove every a: Point {
    every side: Side {
      if was.at(a) is not none and was.knows(a, side) {
        now.knows(a, side)
          and now.is_answered(a, side) == was.is_answered(a, side)
          and now.joins_unknown(a, side) == was.joins_unknown(a, side)
          and every b: Point { now.links(a, side, b) == was.links(a, side, b) }
      }
    }
  }
}

proof fn next_object_is_apart(
  grid: PartGrid,
  last: [Member],
  had_seen: BitSet,
  was_whole: Bool,
  start: Member,
  seen: BitSet,
) {
  require is_sound(grid, last, had_seen), has_followed(grid, last, last.size, was_whole)
  require grid.at(start.at) == start.part, not had_seen.has(start.part.number)
  require every number: Int {
    seen.has(number) == (number == start.part.number or had_seen.has(number))
  }

  claim is_sound(grid, [start], seen)
  claim every point: Point {
    is_seen(grid, seen, point) == (point == start.at or is_seen(grid, had_seen, point))
  }

  numbers_differ(grid)

  prove every a: Point {
    every side: Side {
      if is_seen(grid, had_seen, a) and grid.joins(a, side) {
        grid.knows(a, side) and every b: Point {
          if grid.links(a, side, b) { is_seen(grid, had_seen, b) }
        }
      }
    }
  }
}
