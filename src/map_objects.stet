// The map's objects that a paste overwrites. An object may reach anywhere in the map, so the pages
// that it runs into are read as they're needed.
import ./blend { Run }
import ./geometry { Point }
import ./grid { Block }
import ./grid_file { Window }
import ./jobs
import ./listing { Note }
import ./lookup { KindSet, Lookup }
import ./objects { Finder, Member, PartGrid }
import ./parts { Page, Parts }
import ./placing { Paste }

pub type MapObjects { finder: Finder, reader: PageReader }

// Reads the pages that are sure to be needed, on all cores.
pub fn MapObjects.new(paste: Paste, pages: [Size]) -> MapObjects {
  from paste

  var parts = Parts.new(paste.sizes.page_cells)
  read_ahead = jobs.map(
    pages.size,
    () => PageReader.new(paste),
    (edit reader, job) => reader.read(paste, pages[job]),
  )
  for page in take read_ahead { parts.add(page) }
  MapObjects {
    finder: Finder.new(PartGrid { parts, extent: paste.map().extent, known: paste.map_traits }),
    reader: PageReader.new(paste),
  }
}

// If the map's block at `at` is a part of an object that's still there, lists all of it as removed.
// The survey asked for that block's page.
pub fn MapObjects.remove(edit self, paste: Paste, at: Point, edit notes: List<Note>) {
  // What it lists is all the members of a search that has finished, and so is a whole object.
  claim if succeeds and notes.size != old notes.size {
    @finder.is_finished()
      and @finder.is_member(at)
      and notes == old notes + @finder.members.map(member => removal(member))
  }

  claim every cell: Size {
    listing.explain(notes, cell) == listing.explain(old notes, cell)
  }

  part = @finder.grid.parts.find(@finder.grid.extent.index(at)) else return
  if not @finder.begin(Member { at, part }) { return }
  while @finder.spread() is some(page) { @finder.add_page(@reader.read(paste, page)) }
  for done, member in @finder.members {
    invariant notes == old notes + @finder.members[..done].map(each => removal(each))

    notes.push(removal(member))
  }
}

fn removal(member: Member) -> Note {
  Note { cell: member.part.cell, reason: :removed, block: member.part.block }
}

// `removable` marks the parts of objects that may be overwritten.
type PageReader { removable: Lookup, kinds: Window, states: Window, picked: List<Int> = [] }

fn PageReader.new(paste: Paste) -> PageReader {
  PageReader {
    removable: Lookup.new(
      block => if paste.over.has(block.kind) and paste.map_traits.is_joined(block) { 1 } else { 0 }
    ),
    kinds: paste.map().window(paste.sizes.piece_bytes),
    states: paste.map().window(paste.sizes.piece_bytes),
  }
}

fn PageReader.read(edit self, paste: Paste, number: Size) -> Page {
  extent = paste.map().extent
  area = extent.area()
  var cell: Size = number * paste.sizes.page_cells
  end = min(cell + paste.sizes.page_cells, area * extent.height)
  var page = Page.new(cell)
  while cell < end {
    invariant page.is_below(cell)

    size = min(end - cell, area - cell % area)
    offset = grid.kind_offset(extent, extent.point(cell))
    edit kinds = @kinds.read(offset, size)
    edit states = @states.read(offset + area, size)
    run = Run { kinds, states, mask: kinds }
    blend.pick_out(run, kinds, @removable, KindSet.all(), edit @picked)
    for i, at in @picked {
      invariant page.is_below(cell + (@picked.get(i) else size))

      page.add(cell + at, Block { kind: kinds[at], state: states[at] }, :fits)
    }

    cell += size
  }

  page
}
