// The map's objects that a paste overwrites. An object may reach anywhere in the map, so the pages
// that it runs into are read as they're needed.
import ../blend { Run }
import ../geometry { Point, Side }
import ../grid { Block }
import ../grid_file { Window }
import ../jobs
import ../listing { Note }
import ../lookup { KindSet, Lookup }
import ../objects { Finder, Member, PartGrid, no_limit }
import ../parts { Page, Parts }
import ./setup { Paste }

// `over_protected` is the building's cells that lie over the protected objects that it has met.
pub type MapObjects { finder: Finder, reader: PageReader, over_protected: List<Size> = [] }

// Reads the pages that are sure to be needed, on all cores.
pub fn MapObjects.new(paste: Paste, pages: [Size]) -> MapObjects {
  from paste

  var parts = Parts.new(paste.sizes.page_cells)
  read_ahead = jobs.map(
    pages.size,
    () => PageReader.of_parts(paste),
    (edit reader, job) => reader.read(paste, pages[job]),
  )
  for page in take read_ahead { parts.add(page) }
  MapObjects {
    finder: Finder.new(PartGrid { parts, extent: paste.map().extent, known: paste.map_traits }),
    reader: PageReader.of_parts(paste),
  }
}

// If the map's block at `at` is a part of an object that's still there, lists all of it as removed,
// unless it's protected.
pub fn MapObjects.remove(edit self, paste: Paste, at: Point, edit notes: List<Note>) {
  // What it lists is all the members of a search that has finished, and so is a whole object.
  claim if succeeds and notes.size != old notes.size {
    @finder.is_finished()
      and @finder.is_member(at)
      and notes == old notes + @finder.members.map(member => removal(member))
  }

  // None of them joins an unknown block.
  claim if succeeds and notes.size != old notes.size {
    every member in @finder.members {
      every side: Side { not @finder.grid.joins_unknown(member.at, side) }
    }
  }

  claim every cell: Size {
    listing.explain(notes, cell) == listing.explain(old notes, cell)
      and listing.list_replaced(notes, cell) == listing.list_replaced(old notes, cell)
  }

  if not @begin(at) { return }
  @spread(paste, no_limit)
  if @finder.joins_unknown { return }
  proof objects.joins_no_unknown(@finder)
  for done, member in @finder.members {
    invariant notes == old notes + @finder.members[..done].map(each => removal(each))

    notes.push(removal(member))
  }
}

// Looks for protected objects under these cells of the building, which aren't pasted. Returns the
// cells that lie over those, and over the ones that `remove` met.
pub fn MapObjects.finish(take self, paste: Paste, spared: [Size]) -> List<Size> {
  // Nothing is protected in a map with no unknown block. So once following objects has taken about
  // as long as reading the whole map would, that's done to see if there's any point in going on.
  var objects = self, limit: Int = cell_count(paste) / paste.sizes.cells_read_per_part
  for cell in spared {
    if not objects.begin(paste.extent.point(cell).plus(paste.at)) { continue }
    objects.spread(paste, limit)
    if objects.finder.done < objects.finder.members.size {
      if not has_unknown_block(paste) { return [] }
      limit = no_limit
      objects.spread(paste, limit)
    }

    limit -= objects.finder.done
  }

  take objects.over_protected
}

// Starts on the object at `at`, whose page the survey asked for. Returns false if it isn't new.
inline fn MapObjects.begin(edit self, at: Point) -> Bool {
  part = @finder.grid.parts.find(@finder.grid.extent.index(at)) else return false
  @finder.begin(Member { at, part })
}

inline fn MapObjects.spread(edit self, paste: Paste, limit: Int) {
  while @finder.spread(limit) is some(page) { @finder.add_page(@reader.read(paste, page)) }
  if @finder.joins_unknown {
    @over_protected.extend(@finder.members.filter_map(member => paste.cell_over(member.at)))
  }
}

fn cell_count(paste: Paste) -> Size { paste.map().extent.area() * paste.map().extent.height }

// Only the kinds in `over` count.
fn has_unknown_block(paste: Paste) -> Bool {
  by_page = jobs.map(
    cell_count(paste).ceil_div(paste.sizes.page_cells),
    () => PageReader.new(paste, block => paste.map_traits.is_unknown(block)),
    (edit reader, number) => not reader.read(paste, number).is_empty(),
  )

  by_page.has(true)
}

fn removal(member: Member) -> Note {
  Note { cell: member.part.cell, reason: :removed, block: member.part.block }
}

// `marks` has the blocks that go in a page, which are all of kinds in `over`.
type PageReader { marks: Lookup, kinds: Window, states: Window, picked: List<Int> = [] }

fn PageReader.of_parts(paste: Paste) -> PageReader {
  known = paste.map_traits
  PageReader.new(paste, block => known.is_joined(block) or known.is_unknown(block))
}

fn PageReader.new(paste: Paste, is_kept: fn(Block) -> Bool) -> PageReader {
  PageReader {
    marks: Lookup.new(block => if paste.over.has(block.kind) and is_kept(block) { 1 } else { 0 }),
    kinds: paste.map().window(paste.sizes.piece_bytes),
    states: paste.map().window(paste.sizes.piece_bytes),
  }
}

fn PageReader.read(edit self, paste: Paste, number: Size) -> Page {
  extent = paste.map().extent
  area = extent.area()
  var cell: Size = number * paste.sizes.page_cells
  end = min(cell + paste.sizes.page_cells, cell_count(paste))
  var page = Page.new(cell)
  while cell < end {
    invariant page.is_below(cell)

    size = min(end - cell, area - cell % area)
    offset = grid.kind_offset(extent, extent.point(cell))
    edit kinds = @kinds.read(offset, size)
    edit states = @states.read(offset + area, size)
    run = Run { kinds, states, mask: kinds }
    blend.pick_out(run, kinds, @marks, KindSet.all(), edit @picked)
    for i, at in @picked {
      invariant page.is_below(cell + (@picked.get(i) else size))

      page.add(cell + at, Block { kind: kinds[at], state: states[at] })
    }

    cell += size
  }

  page
}
