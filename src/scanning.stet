// The first pass of `copy` and `erase`. It reads the frame around the box, and keeps only the few
// cells that may have to stay in the map. Cells are numbered as in the frame.
import ./blend { Run }
import ./geometry { Point, Span }
import ./grid { Block, air }
import ./grid_file { Window }
import ./jobs
import ./listing { Note }
import ./lookup { KindSet, Lookup }
import ./parts { Fate, Page }
import ./selection { Selection, Windows }

// What's in one page of the frame. `parts` has those of the wanted kinds, which are `masked_out` if
// they're outside the box too. `unknown` is the wanted blocks whose codes the table lacks.
pub data Scan { parts: Page, unknown: List<Note> = [] }

pub fn scan(chosen: Selection) -> List<Scan> {
  extent = chosen.frame.extent
  spans = Span { from: 0, to: extent.area() * extent.height }.pieces(chosen.sizes.page_cells)
  jobs.map(
    spans.size,
    () => Scanner.new(chosen),
    (edit scanner, job) => scanner.scan(chosen, spans[job]),
  )
}

type Scanner { marks: Lookup, windows: Windows, picked: List<Int> = [] }

fn Scanner.new(chosen: Selection) -> Scanner {
  Scanner {
    marks: Lookup.new(block => if chosen.kinds.has(block.kind) {
      chosen.traits.bytes.one(block)
    } else {
      0
    }),
    windows: chosen.windows(),
  }
}

fn Scanner.scan(edit self, chosen: Selection, cells: Span) -> Scan {
  extent = chosen.frame.extent
  var found = Scan { parts: Page.new(cells.from) }, cell = cells.from
  while cell < cells.to {
    size = min(cells.to - cell, extent.width - extent.point(cell).x)
    @scan_run(chosen, cell, size, edit found)
    cell += size
  }

  found
}

// The cells are all in one row.
fn Scanner.scan_run(edit self, chosen: Selection, first: Size, size: Size, edit found: Scan) {
  proved require found.parts.is_below(first)

  claim if succeeds { found.parts.is_below(first + size) }

  map = chosen.map.extent
  start = chosen.frame.extent.point(first).plus(chosen.frame.at)
  offset = grid.kind_offset(map, start)
  edit kinds = @windows.kinds.read(offset, size)
  edit states = @windows.states.read(offset + map.area(), size)
  blend.pick_out(Run { kinds, states, mask: kinds }, kinds, @marks, KindSet.all(), edit @picked)
  for i, at in @picked {
    invariant found.parts.is_below(first + (@picked.get(i) else size))

    fate = fate_at(chosen, Point { ..start, x: start.x + at }, edit @windows.mask)
    block = Block { kind: kinds[at], state: states[at] }
    if chosen.traits.is_joined(block) {
      found.parts.add(first + at, block, fate)
    } else if fate.is_wanted {
      found.unknown.push(Note { cell: first + at, reason: :flawed(:unknown_code), block })
    }
  }
}

inline fn fate_at(chosen: Selection, place: Point, edit mask: Window?) -> Fate {
  if not chosen.box.has(place) { return :masked_out }
  edit window = mask else return :fits
  offset = grid.kind_offset(chosen.box.extent, place.minus(chosen.box.at))
  if window.read(offset, 1)[0] == air.kind { :masked_out } else { :fits }
}
