// The map's objects that a paste overwrites. An object may reach anywhere in the map, so the pages
// that it runs into are read as they're needed.
import ./blend { Run }
import ./geometry { Point }
import ./grid { Block }
import ./grid_file { Window }
import ./jobs
import ./listing { Note }
import ./lookup { KindSet, Lookup }
import ./objects { Finder, Member, PartGrid }
import ./parts { Page, Parts }
import ./placing { Paste }

// `over_protected` is the building's cells that lie over the protected objects that it has met.
pub type MapObjects {
  finder: Finder,
  reader: PageReader,
  pub readonly over_protected: List<Size> = [],
}

// Reads the pages that are sure to be needed, on all cores.
pub fn MapObjects.new(paste: Paste, pages: [Size]) -> MapObjects {
  from paste

  var parts = Parts.new(paste.sizes.page_cells)
  read_ahead = jobs.map(
    pages.size,
    () => PageReader.new(paste),
    (edit reader, job) => reader.read(paste, pages[job]),
  )
  for page in take read_ahead { parts.add(page) }
  MapObjects {
    finder: Finder.new(PartGrid { parts, extent: paste.map().extent, known: paste.map_traits }),
    reader: PageReader.new(paste),
  }
}

// If the map's block at `at` is a part of an object that's still there, lists all of it as removed,
// unless it's protected.
pub fn MapObjects.remove(edit self, paste: Paste, at: Point, edit notes: List<Note>) {
  // What it lists is all the members of a search that has finished, and so is a whole object.
  claim if succeeds and notes.size != old notes.size {
    @finder.is_finished()
      and @finder.is_member(at)
      and notes == old notes + @finder.members.map(member => removal(member))
  }

  claim every cell: Size {
    listing.explain(notes, cell) == listing.explain(old notes, cell)
  }

  if not @find(paste, at) or @finder.joins_unknown { return }
  for done, member in @finder.members {
    invariant notes == old notes + @finder.members[..done].map(each => removal(each))

    notes.push(removal(member))
  }
}

// Looks for protected objects at these places, where nothing is pasted. Call it after the last
// `remove`, which would skip what this has found.
pub fn MapObjects.inspect(edit self, paste: Paste, places: [Point]) {
  for at in places { _ = @find(paste, at) }
}

// Finds the object at `at`, whose page the survey asked for. Returns false if there's no new one.
inline fn MapObjects.find(edit self, paste: Paste, at: Point) -> Bool {
  part = @finder.grid.parts.find(@finder.grid.extent.index(at)) else return false
  if not @finder.begin(Member { at, part }) { return false }
  while @finder.spread() is some(page) { @finder.add_page(@reader.read(paste, page)) }
  if @finder.joins_unknown {
    @over_protected.extend(@finder.members.filter_map(member => paste.cell_over(member.at)))
  }

  true
}

fn removal(member: Member) -> Note {
  Note { cell: member.part.cell, reason: :removed, block: member.part.block }
}

// `marks` has the blocks that go in a page: parts and unknown blocks, of the kinds in `over`.
type PageReader { marks: Lookup, kinds: Window, states: Window, picked: List<Int> = [] }

fn PageReader.new(paste: Paste) -> PageReader {
  known = paste.map_traits
  PageReader {
    marks: Lookup.new(block => {
      may_be_part = known.is_joined(block) or known.is_unknown(block)
      if may_be_part and paste.over.has(block.kind) { 1 } else { 0 }
    }),
    kinds: paste.map().window(paste.sizes.piece_bytes),
    states: paste.map().window(paste.sizes.piece_bytes),
  }
}

fn PageReader.read(edit self, paste: Paste, number: Size) -> Page {
  extent = paste.map().extent
  area = extent.area()
  var cell: Size = number * paste.sizes.page_cells
  end = min(cell + paste.sizes.page_cells, area * extent.height)
  var page = Page.new(cell)
  while cell < end {
    invariant page.is_below(cell)

    size = min(end - cell, area - cell % area)
    offset = grid.kind_offset(extent, extent.point(cell))
    edit kinds = @kinds.read(offset, size)
    edit states = @states.read(offset + area, size)
    run = Run { kinds, states, mask: kinds }
    blend.pick_out(run, kinds, @marks, KindSet.all(), edit @picked)
    for i, at in @picked {
      invariant page.is_below(cell + (@picked.get(i) else size))

      page.add(cell + at, Block { kind: kinds[at], state: states[at] }, :fits)
    }

    cell += size
  }

  page
}
