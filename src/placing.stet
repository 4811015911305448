// What a paste has been asked to do, and the building as it lies over the map.
import ./blend { Run }
import ./directions { Directions }
import ./geometry { Extent, Orientation, Point, Span }
import ./grid { air }
import ./grid_file { GridFile }
import ./lookup { KindSet }
import ./sizes { Sizes }
import ./slab { Slab }
import ./traits { Traits }

pub data Inputs { building: GridFile, mask: GridFile?, map: GridFile }
  where if mask is some(cells) { cells.extent == building.extent }

// `at` is where the turned building's lowest north-west cell goes. `over` is the kinds that may be
// overwritten in the map, besides air.
pub data Request { orientation: Orientation, at: Point, over: Set<u8> = Set() }

// The part of the turned building that lands in the map, in the building's coordinates.
pub data Overlap { x: Span, y: Span, z: Span }

// `extent` is the turned building's. `free` is those of `over` that are never parts of objects.
pub type Paste {
  pub readonly inputs: read Inputs,
  pub readonly sizes: Sizes,
  pub readonly orientation: Orientation,
  pub readonly at: Point,
  pub readonly extent: Extent,
  pub readonly overlap: Overlap,
  pub readonly traits: Traits,
  pub readonly map_traits: Traits,
  pub readonly over: KindSet,
  pub readonly free: KindSet,
}
  claim @extent == @orientation.extent(@inputs.building.extent)
  claim @overlap == overlap(@extent, @at, @inputs.map.extent)

pub fn Paste.new(inputs: Inputs, request: Request, table: Directions, sizes: Sizes) -> Paste {
  from inputs

  extent = request.orientation.extent(inputs.building.extent)
  map_traits = Traits.new(table, Orientation {})
  over = KindSet.where(kind => kind == air.kind or request.over.has(kind))
  Paste {
    inputs,
    sizes,
    orientation: request.orientation,
    at: request.at,
    extent,
    overlap: overlap(extent, request.at, inputs.map.extent),
    traits: Traits.new(table, request.orientation),
    map_traits,
    over,
    free: KindSet.where(kind => over.has(kind) and not map_traits.may_be_joined(kind)),
  }
}

// If the building misses the map, all three spans are empty.
fn overlap(building: Extent, at: Point, map: Extent) -> Overlap {
  claim every cell: Point {
    result.has(cell)
      == (building.has(cell)
        and 0 <= cell.x + at.x < map.width
        and 0 <= cell.y + at.y < map.height
        and 0 <= cell.z + at.z < map.depth)
  }

  x = span(at.x, building.width, map.width)
  y = span(at.y, building.height, map.height)
  z = span(at.z, building.depth, map.depth)
  nothing = Span { from: 0, to: 0 }
  if [x, y, z].any(each => each.size() == 0) {
    Overlap { x: nothing, y: nothing, z: nothing }
  } else {
    Overlap { x, y, z }
  }
}

fn span(offset: Int, length: Size, map_length: Size) -> Span {
  Span { from: (-offset).clamp(0, length), to: (map_length - offset).clamp(0, length) }
}

pub fn Overlap.has(self, cell: Point) -> Bool {
  @x.has(cell.x) and @y.has(cell.y) and @z.has(cell.z)
}

pub fn Paste.map(self) -> read GridFile { @inputs.map }

// Where the map's file has the kind that's under this cell of the building.
pub fn Paste.offset_under(self, cell: Point) -> Size {
  grid.kind_offset(@map().extent, cell.plus(@at))
}

// A few layers of the turned building and its mask. A cell is wanted where the mask isn't air, or
// if there's no mask, where the building isn't.
pub data Layers { building: Slab, mask: Slab? }

pub fn Paste.new_layers(self) -> Layers {
  Layers {
    building: Slab.new(@inputs.building, @orientation, @sizes),
    mask: if @inputs.mask is some(mask) {
      Slab.new(mask, @orientation, @sizes, has_states: false)
    } else {
      none
    },
  }
}

pub fn Layers.load(edit self, layers: Span) {
  @building.load(layers)
  if edit @mask is some(mask) { mask.load(layers) }
}

// `start` counts cells within the layer.
pub inline fn Layers.run(self, y: Size, start: Size, size: Size) -> Run {
  kinds = @building.plane(y, 0)[start..][..size]
  Run {
    kinds,
    states: @building.plane(y, 1)[start..][..size],
    mask: if @mask is some(mask) { mask.plane(y, 0)[start..][..size] } else { kinds },
  }
}

// Makes a cell unwanted, if it's in these layers.
pub fn Layers.leave_out(edit self, cell: Size) {
  edit selection = if edit @mask is some(mask) { mask } else { @building }
  selection.make_air(cell)
}
