// The first pass of a paste. It lays the building over the map, and keeps only the
// few cells that can't simply be copied.
import ./blend
import ./geometry { Point, Span }
import ./grid { Block }
import ./grid_file { Window }
import ./listing { Note, Reason }
import ./lookup { KindSet }
import ./parts { Fate, Page }
import ./placing { Layers, Paste }
import ./slab

// What's in one batch of the building's layers. Each list is in the order of the cells.
pub data Findings {
  // The parts of objects, and the reason for each one that's blocked.
  parts: Page,
  blocked_parts: List<Note> = [],

  // The other cells that are left out.
  inside: List<Note> = [],
  outside: List<Note> = [],

  // The other cells that cover a part of an object in the map.
  covering: List<Size> = [],

  // The map's pages in which something is covered, some more than once.
  map_pages: List<Size> = [],
}

pub fn batches(paste: Paste) -> List<Span> {
  Span { from: 0, to: paste.extent.height }.pieces(slab.batch_height(paste.extent, paste.sizes))
}

// The map's states are only read where something is in the way.
pub type Surveyor { layers: Layers, map_kinds: Window, map_states: Window, picked: List<Int> = [] }

pub fn Surveyor.new(paste: Paste) -> Surveyor {
  Surveyor {
    layers: paste.new_layers(),
    map_kinds: paste.map().window(paste.sizes.piece_bytes),
    map_states: paste.map().window(paste.sizes.piece_bytes),
  }
}

pub fn Surveyor.survey(edit self, paste: Paste, batch: Span) -> Findings {
  @layers.load(batch)
  var found = Findings { parts: Page.new(batch.from * paste.extent.area()) }
  width = paste.extent.width
  xs = paste.overlap.x
  for y in batch.from..batch.to {
    invariant found.parts.is_below(paste.extent.number(0, y, 0))

    for z in 0..paste.extent.depth {
      invariant found.parts.is_below(paste.extent.number(0, y, z))

      if paste.overlap.y.has(y) and paste.overlap.z.has(z) {
        if xs.from > 0 { @outside(paste, Point { x: 0, y, z }, xs.from, edit found) }
        @inside(paste, Point { x: xs.from, y, z }, xs.size(), edit found)
        if xs.to < width {
          @outside(paste, Point { x: xs.to, y, z }, width - xs.to, edit found)
        }
      } else {
        @outside(paste, Point { x: 0, y, z }, width, edit found)
      }
    }
  }

  found
}

// Looks at a run of cells that lands in the map.
fn Surveyor.inside(edit self, paste: Paste, start: Point, size: Size, edit found: Findings) {
  spec first = paste.extent.number(start.x, start.y, start.z)
  proved require found.parts.is_below(first)

  claim found.parts.is_below(first + size)

  run = @layers.run(start.y, start.z * paste.extent.width + start.x, size)
  offset = paste.offset_under(start)
  edit under = @map_kinds.read(offset, size)
  blend.pick_out(run, under, paste.traits.bytes, paste.free, edit @picked)
  first_cell = paste.extent.index(start)
  for i, at in @picked {
    invariant found.parts.is_below(first + (@picked.get(i) else size))

    block = Block { kind: run.kinds[at], state: run.states[at] }
    var fate = Fate.fits
    if run.mask[at] == 0 {
      fate = :masked_out
    } else if paste.traits.flaw(block) is some(flaw) {
      found.leave_out(paste, first_cell + at, block, :flawed(flaw), is_inside: true)
      continue
    } else if not paste.free.has(under[at]) {
      state = @map_states.read(offset + at + paste.map().extent.area(), 1)[0]
      in_the_way = Block { kind: under[at], state }
      if not paste.over.has(in_the_way.kind) {
        found.leave_out(paste, first_cell + at, block, :collision(in_the_way), is_inside: true)
        continue
      }

      if paste.map_traits.is_joined(in_the_way) {
        fate = :covers
        page = (paste.map().extent.index(start.plus(paste.at)) + at) / paste.sizes.page_cells
        if found.map_pages.last() != page { found.map_pages.push(page) }
      }
    }

    if paste.traits.is_joined(block) {
      found.parts.add(first_cell + at, block, fate)
    } else if fate is :covers {
      found.covering.push(first_cell + at)
    }
  }
}

// Looks at a run of cells that misses the map.
fn Surveyor.outside(edit self, paste: Paste, start: Point, size: Size, edit found: Findings) {
  spec first = paste.extent.number(start.x, start.y, start.z)
  proved require found.parts.is_below(first)

  claim found.parts.is_below(first + size)

  run = @layers.run(start.y, start.z * paste.extent.width + start.x, size)

  // No kind is free here, so it makes no difference what's passed for the map's.
  blend.pick_out(run, run.kinds, paste.traits.bytes, KindSet.empty(), edit @picked)
  first_cell = paste.extent.index(start)
  for i, at in @picked {
    invariant found.parts.is_below(first + (@picked.get(i) else size))

    block = Block { kind: run.kinds[at], state: run.states[at] }
    if run.mask[at] != 0 {
      reason: Reason = if paste.traits.flaw(block) is some(flaw) { :flawed(flaw) } else { :outside }
      found.leave_out(paste, first_cell + at, block, reason, is_inside: false)
    } else if paste.traits.is_joined(block) {
      found.parts.add(first_cell + at, block, :masked_out)
    }
  }
}

inline fn Findings.leave_out(
  edit self,
  paste: Paste,
  cell: Size,
  block: Block,
  reason: Reason,
  is_inside: Bool,
) {
  note = Note { cell, reason, block: paste.traits.recoded(block) }
  if paste.traits.is_joined(block) {
    @parts.add(cell, block, :blocked)
    @blocked_parts.push(note)
  } else if is_inside {
    @inside.push(note)
  } else {
    @outside.push(note)
  }
}
