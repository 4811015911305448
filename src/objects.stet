// Finds objects that span several cells. Two neighbors are parts of one object if they're of the
// same kind, and each joins the other.
import bitset { BitSet }
import ./geometry { Extent, Point, Side }
import ./parts { Part }
import ./traits { Traits }

pub data Member { at: Point, part: Part }

// Goes through the objects of one grid. It describes the last that it found, with the nearest cells
// first: `is_whole` is false if one of them has a join that nothing answers.
pub type Finder {
  pub readonly members: List<Member> = [],
  pub readonly is_whole: Bool = true,
  seen: BitSet = BitSet.new(),
}

pub fn Finder.new() -> Finder { Finder {} }

// Finds the object that `start` belongs to. Returns false if an earlier call found it.
pub fn Finder.find<E>(
  edit self,
  start: Member,
  extent: Extent,
  known: Traits,
  part_at: fn(Size) -> Part? fails E,
) -> Bool {
  if not @seen.add(start.part.number) { return false }

  @members.clear()
  @members.push(start)
  @is_whole = true
  var done = 0
  while done < @members.size {
    member = @members[done]
    done += 1
    each_partner(member, extent, known, part_at, answer => {
      if answer is some(partner) {
        if @seen.add(partner.part.number) { @members.push(partner) }
      } else {
        @is_whole = false
      }
    })
  }

  true
}

// For each of a cell's joins, calls `visit` with the neighbor that answers it, or with none.
inline fn each_partner<E>(
  member: Member,
  extent: Extent,
  known: Traits,
  part_at: fn(Size) -> Part? fails E,
  visit: fn(Member?),
) {
  block = member.part.block
  known.each_join(block, side => {
    at = member.at.plus(side.offset())
    if extent.has(at)
        and part_at(extent.index(at)) is some(part)
        and known.answers(block, side, part.block) {
      visit(Member { at, part })
    } else {
      visit(none)
    }
  })
}
