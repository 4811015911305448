// Turns a building and pastes it into a map. Vector code does the ordinary blocks on all cores, and
// whatever it sets aside is then settled one object at a time.
import ./blend { Run }
import ./directions { Directions }
import ./geometry { Orientation, Point, Span }
import ./grid { Grid, air }
import ./listing { Entry, Reason }
import ./lookup { KindSet }
import ./objects { Finder }
import ./traits { Traits }
import ./turning

// `at` is where the turned building's lowest north-west cell goes. `over` is the kinds that may be
// overwritten in the map, besides air.
pub data Request { orientation: Orientation, at: Point, over: Set<u8> = Set() }

// A building that has been turned, and where it's going.
type Paste {
  building: Grid,
  mask: Grid?,
  traits: Traits,
  map_traits: Traits,
  at: Point,
  over: KindSet,
}

type Progress {
  entries: List<Entry> = [],
  in_building: Finder = Finder.new(),
  in_map: Finder = Finder.new(),
}

// Pastes the cells where `mask` isn't air, or if there's no mask, where the building isn't. Returns
// those of them that were left out, and the map's objects that were removed.
pub fn paste(
  take building: Grid,
  take mask: Grid?,
  edit map: Grid,
  request: Request,
  table: Directions,
) -> List<Entry> {
  require if mask is some(cells) { cells.extent == building.extent }

  var turned = building, turned_mask = mask
  turning.turn(edit turned, request.orientation, table)
  if edit turned_mask is some(cells) { turning.turn(edit cells, request.orientation, table) }
  job = Paste {
    building: turned,
    mask: turned_mask,
    traits: Traits.new(table, request.orientation),
    map_traits: Traits.new(table, Orientation {}),
    at: request.at,
    over: KindSet.where(kind => kind == air.kind or request.over.has(kind)),
  }

  var progress = Progress {}
  overlap = job.overlap(map)
  for batch in job.blend_ordinary(edit map, overlap) {
    for index in batch {
      job.settle(job.building.extent.point(index), edit map, edit progress)
    }
  }

  job.each_outside(overlap, cell => job.settle(cell, edit map, edit progress))
  progress.entries
}

// The part of the building that lands in the map, in the building's coordinates.
data Overlap { x: Span, y: Span, z: Span }

fn span(offset: Int, length: Size, map_length: Size) -> Span {
  Span { from: (-offset).clamp(0, length), to: (map_length - offset).clamp(0, length) }
}

fn Paste.overlap(self, map: Grid) -> Overlap {
  Overlap {
    x: span(@at.x, @building.extent.width, map.extent.width),
    y: span(@at.y, @building.extent.height, map.extent.height),
    z: span(@at.z, @building.extent.depth, map.extent.depth),
  }
}

fn Paste.selection(self) -> read Grid {
  if @mask is some(cells) { cells } else { @building }
}

fn Paste.wants(self, cell: Point) -> Bool { @selection().block(cell).kind != air.kind }

// `start` counts cells within the layer.
fn Paste.run(self, y: Int, start: Int, size: Int) -> Run {
  (kinds, states) = @building.layer(y)
  Run {
    kinds: kinds[start..][..size],
    states: states[start..][..size],
    mask: @selection().layer(y).0[start..][..size],
  }
}

// Returns the indexes of the building's cells that were set aside.
fn Paste.blend_ordinary(self, edit map: Grid, overlap: Overlap) -> List<List<Int>> {
  Overlap { x: xs, y: ys, z: zs } = overlap
  if [xs, ys, zs].any(each => each.from == each.to) { return [] }

  free = KindSet.where(kind => @over.has(kind) and not @map_traits.may_be_joined(kind))
  size = xs.to - xs.from
  map_width = map.extent.width
  map.edit_layers<Int>(
    @at.y + ys.from,
    @at.y + ys.to,
    (edit aside, map_y, edit kinds, edit states) => {
      y = map_y - @at.y
      for z in zs.from..zs.to {
        source = z * @building.extent.width + xs.from
        first_index = y * @building.area() + source
        target = (@at.z + z) * map_width + @at.x + xs.from
        blend.blend(
          @run(y, source, size),
          edit kinds[target..target + size],
          edit states[target..target + size],
          @traits.bytes,
          free,
          offset => aside.push(first_index + offset),
        )
      }
    },
  )
}

// Visits each wanted cell that misses the map.
fn Paste.each_outside(self, overlap: Overlap, visit: fn(Point)) {
  extent = @building.extent
  for y in 0..extent.height {
    for z in 0..extent.depth {
      inside = if overlap.y.has(y) and overlap.z.has(z) {
        overlap.x
      } else {
        Span { from: 0, to: 0 }
      }

      mask = @run(y, z * extent.width, extent.width).mask
      for (from, to) in [(0, inside.from), (inside.to, extent.width)] {
        for x in from..to {
          if mask[x] != 0 { visit(Point { x, y, z }) }
        }
      }
    }
  }
}

// Why this cell of the building can't be pasted, if it can't.
fn Paste.obstacle(self, cell: Point, map: Grid) -> Reason? {
  if @traits.flaw(@building.block(cell)) is some(flaw) { return :flawed(flaw) }
  target = cell.plus(@at)
  if not map.extent.has(target) { return :outside }
  in_the_way = map.block(target)
  if @over.has(in_the_way.kind) { none } else { :collision(in_the_way) }
}

// Pastes the whole of the object that `start` belongs to, or lists all its wanted cells.
fn Paste.settle(self, start: Point, edit map: Grid, edit progress: Progress) {
  edit object = progress.in_building
  if not object.find(start, @building, @traits) { return }

  if object.is_whole and object.cells.all(cell => @wants(cell) and @obstacle(cell, map) is none) {
    // All the clearing comes first, or a stray half in the map could claim a new cell as its own.
    for cell in object.cells {
      @clear_object(cell.plus(@at), edit map, edit progress.in_map, edit progress.entries)
    }

    for cell in object.cells { map.put(cell.plus(@at), @building.block(cell)) }
    return
  }

  for cell in object.cells {
    if not @wants(cell) { continue }
    reason = @obstacle(cell, map) else if object.is_whole { Reason.partner } else { Reason.broken }
    progress.entries.push(Entry { reason, at: cell.plus(@at), block: @building.block(cell) })
  }
}

// If the map's block at `target` is a part of an object, removes all of that object.
fn Paste.clear_object(
  self,
  target: Point,
  edit map: Grid,
  edit object: Finder,
  edit entries: List<Entry>,
) {
  if not @map_traits.is_joined(map.block(target)) { return }
  if not object.find(target, map, @map_traits) {
    panic("an object is cleared when it's first found")
  }

  for at in object.cells {
    entries.push(Entry { reason: :removed, at, block: map.block(at) })
    map.put(at, air)
  }
}
