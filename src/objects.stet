// Finds objects that span several cells. Two neighbors are parts of one object if they're of the
// same kind, and each joins the other.
import bitset { BitSet }
import ./geometry { Extent, Point, Side }
import ./parts { Page, Part, Parts }
import ./stopping { Pace }
import ./traits { Traits }

part proofs/objects

// The cells of a building, a map or a box's frame that are parts of objects. Where a paste reads
// the map, its unknown blocks are there too.
pub data PartGrid { parts: Parts, extent: Extent, known: Traits }

pub spec fn PartGrid.at(self, point: Point) -> Part? {
  if @extent.has(point) { @parts.get(@extent.number(point.x, point.y, point.z)) } else { none }
}

pub spec fn PartGrid.joins(self, point: Point, side: Side) -> Bool {
  @at(point) is some(part) and @known.joins(part.block, side)
}

// `b` is on that side of `a`, and they're parts of one object.
pub spec fn PartGrid.links(self, a: Point, side: Side, b: Point) -> Bool {
  b.x == a.x + side.x
    and b.y == a.y + side.y
    and b.z == a.z + side.z
    and @at(a) is some(first)
    and @at(b) is some(second)
    and first.block.kind == second.block.kind
    and @known.joins(first.block, side)
    and @known.joins(second.block, side.opposite())
}

pub spec fn PartGrid.is_answered(self, point: Point, side: Side) -> Bool {
  @extent.has(point) and @links(point, side, point.plus(side.offset()))
}

// Its join on that side points at an unknown block of its own kind.
pub spec fn PartGrid.joins_unknown(self, point: Point, side: Side) -> Bool {
  @at(point) is some(part)
    and @known.joins(part.block, side)
    and @at(point.plus(side.offset())) is some(other)
    and other.block.kind == part.block.kind
    and @known.is_unknown(other.block)
}

// The page of the neighbor on that side is there, if it has such a neighbor.
spec fn PartGrid.knows(self, point: Point, side: Side) -> Bool {
  @extent.has(point)
    and (not @extent.has(point.plus(side.offset()))
      or @parts.covers(@extent.number(point.x + side.x, point.y + side.y, point.z + side.z)))
}

pub data Member { at: Point, part: Part }

// Goes through the objects of one grid. It describes the last that it found, with the nearest cells
// first: `is_whole` is false if one of them has a join that nothing answers, and `joins_unknown` is
// true if such a join points at an unknown block of their kind. The joins of the first `done`
// members have been followed.
pub type Finder {
  pub readonly grid: PartGrid,
  pub readonly members: List<Member> = [],
  pub readonly is_whole: Bool = true,
  pub readonly joins_unknown: Bool = false,
  pub readonly done: Size = 0,
  seen: BitSet = BitSet.new(),
  pace: Pace = Pace.new(),
}
  claim is_sound(@grid, @members, @seen) and has_followed(@grid, @members, @done, @is_whole)
  claim @joins_unknown == has_met_unknown(@grid, @members, @done)

pub fn Finder.new(take grid: PartGrid) -> Finder {
  claim identical(result.grid, grid) and result.members.is_empty() and result.done == 0
  claim every point: Point { not result.has_found(point) }

  Finder { grid }
}

pub fn Finder.into_grid(take self) -> PartGrid { @grid }

// Whether this cell is in the last object or an earlier one.
pub spec fn Finder.has_found(self, point: Point) -> Bool { is_seen(@grid, @seen, point) }

pub spec fn Finder.is_member(self, point: Point) -> Bool { is_among(@members, point) }

pub spec fn Finder.is_finished(self) -> Bool { @done == @members.size }

// Finds a part's object, in a grid that has all of its pages. Returns false if it was found before.
pub inline fn Finder.find_whole(edit self, part: Part) -> Bool {
  proved require @grid.parts.get(part.cell) == part

  claim identical(@grid, old @grid) and @is_finished()
  claim every at: Point {
    if @grid.at(at) == part { @has_found(at) }
  }

  claim every at: Point {
    @has_found(at) == ((old self).has_found(at) or (result and @is_member(at)))
  }

  claim every at: Point {
    if result and @is_member(at) { not (old self).has_found(at) }
  }

  at = @grid.extent.point(part.cell)
  if not @grid.extent.has(at) { panic("a part is in its grid") }
  if not @begin(Member { at, part }) { return false }
  if @spread() is not none { panic("all of the grid's pages are there") }
  true
}

// Starts on the object that a part belongs to. Returns false if that has been found already.
pub inline fn Finder.begin(edit self, start: Member) -> Bool {
  require @done == @members.size

  proved require @grid.at(start.at) == start.part
  claim identical(@grid, old @grid) and result == not (old self).has_found(start.at)
  claim if result { @members == [start] } else { @members == old @members and @done == old @done }
  claim every point: Point {
    @has_found(point) == (point == start.at or (old self).has_found(point))
  }

  spec was = self
  if @seen.has(start.part.number) { return false }
  @seen.add(start.part.number)
  @members.clear()
  @members.push(start)
  (@done, @is_whole, @joins_unknown) = (0, true, false)
  proof next_object_is_apart(@grid, was.members, was.seen, was.is_whole, start, @seen)
  true
}

pub const no_limit = Int.max_value()

// Finds the rest of the object, or stops at a page that isn't there, and returns its number. It
// also stops once `limit` members are done.
pub inline fn Finder.spread(edit self, limit: Int = no_limit) -> Size? {
  claim @goes_on_from(old self) and @has_stopped(result, limit)

  loop {
    @pace.step()
    page = @spread_to(min(limit, @done + members_per_step))
    if page is not none or @done == @members.size or @done >= limit { return page }
  }
}

// The search is proved to end only where it doesn't wait, so it stops after this many members to
// let its Pace take a step. That makes a pause for about every 65,000 members, which is some tens
// of milliseconds.
const members_per_step = 256

// It has what `was` had, and any cell that it has found since is a new member.
pub spec fn Finder.goes_on_from(self, was: Finder) -> Bool {
  identical(@grid, was.grid)
    and was.members.is_prefix_of(@members)
    and (every point: Point {
      @has_found(point) == (@is_member(point) or was.has_found(point))
    })
    and every point: Point {
      if @is_member(point) and was.has_found(point) { was.is_member(point) }
    }
}

pub spec fn Finder.has_stopped(self, page: Size?, limit: Int) -> Bool {
  if page is some(number) {
    not @grid.parts.has_page(number)
  } else {
    @done == @members.size or @done >= limit
  }
}

// The same as `spread`, with no pause for signals.
inline fn Finder.spread_to(edit self, limit: Int) -> Size? {
  claim terminates
  claim @goes_on_from(old self) and @has_stopped(result, limit)

  while @done < @members.size and @done < limit {
    // Each pass follows a part that no other pass does.
    decreases @grid.parts.count - @done

    // Every partner of a member that's done is a member too.
    invariant is_sound(@grid, @members, @seen) and has_followed(@grid, @members, @done, @is_whole)
    invariant @joins_unknown == has_met_unknown(@grid, @members, @done)

    proof members_are_few(@grid, @members, @seen)
    member = @members[@done]
    var is_answered = true, joins_unknown = false
    for at, side in Side.all {
      invariant is_sound(@grid, @members, @seen) and has_followed(@grid, @members, @done, @is_whole)
      invariant @done < @members.size and @members[@done] == member
      invariant every each: Side {
        if Int(each) < at { is_followed(@grid, @members, member.at, each) }
      }

      invariant is_answered == every each: Side {
        if Int(each) < at and @grid.joins(member.at, each) { @grid.is_answered(member.at, each) }
      }

      invariant @joins_unknown == has_met_unknown(@grid, @members, @done)
      invariant joins_unknown
        == any each: Side { Int(each) < at and @grid.joins_unknown(member.at, each) }

      if not @grid.known.joins(member.part.block, side) { continue }
      match @grid.follow(member, side) {
        :partner(partner) =>
          add_member(@grid, edit @members, edit @seen, partner, proof_only((@done, side)))
        :unanswered => is_answered = false
        :unknown => (is_answered, joins_unknown) = (false, true)
        :unread(page) => return page
      }
    }

    @is_whole = @is_whole and is_answered
    @joins_unknown = @joins_unknown or joins_unknown
    @done += 1
  }

  none
}

// Where a join leads.
type Join = partner(Member) | unanswered | unknown | unread(page: Size)

inline fn PartGrid.follow(self, member: Member, side: Side) -> Join {
  proved require @at(member.at) == member.part and @joins(member.at, side)

  claim match result {
    :partner(next) =>
      @knows(member.at, side) and @links(member.at, side, next.at) and @at(next.at) == next.part
    :unanswered | :unknown => @knows(member.at, side) and not @is_answered(member.at, side)
    :unread(page) => not @parts.has_page(page)
  }

  claim result is :unread(_) or (result is :unknown) == @joins_unknown(member.at, side)

  at = member.at.plus(side.offset())
  if not @extent.has(at) { return :unanswered }
  cell = @extent.index(at)
  if not @parts.has_page(@parts.page_of(cell)) { return :unread(@parts.page_of(cell)) }
  part = @parts.find(cell) else return :unanswered
  if @known.answers(member.part.block, side, part.block) {
    :partner(Member { at, part })
  } else if part.block.kind == member.part.block.kind and @known.is_unknown(part.block) {
    :unknown
  } else {
    :unanswered
  }
}

inline fn add_member(
  _grid: PartGrid,
  edit members: List<Member>,
  edit seen: BitSet,
  new: Member,
  _from: ProofOnly<(Size, Side)>,
) {
  proved require is_sound(_grid, members, seen) and _grid.at(new.at) == new.part
  proved require _from.0 < members.size and _grid.links(members[_from.0].at, _from.1, new.at)

  claim is_sound(_grid, members, seen) and is_among(members, new.at)
  claim has_grown(_grid, old members, old seen, members, seen)

  proof numbers_differ(_grid)
  proof links_go_both_ways(_grid)
  if seen.add(new.part.number) { members.push(new) }
}

// Gives it a page that it stopped at.
pub fn Finder.add_page(edit self, take page: Page) {
  require not @grid.parts.has_page(@grid.parts.page_of(page.first_cell))

  spec was = @grid
  @grid.parts.add(page)
  proof new_page_changes_nothing(was, @grid, @members, @seen, @done, @is_whole)
}
