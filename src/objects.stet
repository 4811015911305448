// Finds objects that span several cells. Two neighbors are parts of one object if they're of the
// same kind, and each joins the other.
import bitset { BitSet }
import ./geometry { Point, Side }
import ./grid { Grid }
import ./traits { Traits }

// Goes through the objects of one grid. It describes the last that it found: `is_whole` is false if
// one of its cells has a join that nothing answers.
pub type Finder {
  pub readonly cells: List<Point> = [],
  pub readonly is_whole: Bool = true,
  seen: BitSet = BitSet.new(),
}

pub fn Finder.new() -> Finder { Finder {} }

// Finds the object that `start` belongs to. Returns false if an earlier call found it.
pub fn Finder.find(edit self, start: Point, blocks: Grid, known: Traits) -> Bool {
  if not @seen.add(blocks.extent.index(start)) { return false }

  @cells.clear()
  @cells.push(start)
  @is_whole = true
  var done = 0
  while done < @cells.size {
    cell = @cells[done]
    done += 1
    block = blocks.block(cell)
    for side in Side.all {
      if not known.joins(block, side) { continue }
      next = cell.plus(side.offset())
      if not answers(next, side, block.kind, blocks, known) {
        @is_whole = false
      } else if @seen.add(blocks.extent.index(next)) {
        @cells.push(next)
      }
    }
  }

  true
}

// Whether the block at `cell` joins back to a block of this kind that joined it toward `side`.
fn answers(cell: Point, side: Side, kind: u8, blocks: Grid, known: Traits) -> Bool {
  if not blocks.extent.has(cell) { return false }
  block = blocks.block(cell)
  block.kind == kind and known.joins(block, side.opposite())
}
