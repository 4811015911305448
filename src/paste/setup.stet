// What a paste has been asked to do, and the building as it lies over the map.
import ../blend { Run }
import ../directions { Directions }
import ../geometry { Extent, Orientation, Point, Span, is_in_run }
import ../grid { Block, air }
import ../grid_file { GridFile }
import ../lookup { KindSet }
import ../sizes { Sizes }
import ../slab { Slab }
import ../traits { Traits }
import ./stand_in { StandIn }

part proofs/setup

pub data Inputs { building: GridFile, mask: GridFile?, map: GridFile }
  where if mask is some(cells) { cells.extent == building.extent }

pub fn Inputs.check_unchanged(self) {
  @building.check_unchanged()
  if @mask is some(mask) { mask.check_unchanged() }
  @map.check_unchanged()
}

// `at` is where the turned building's lowest north-west cell goes. `over` is the kinds that may be
// overwritten in the map, besides air.
pub data Request {
  orientation: Orientation,
  at: Point,
  over: Set<u8> = Set(),
  stand_in: StandIn? = none,
}

// The part of the turned building that lands in the map, in the building's coordinates.
pub data Overlap { x: Span, y: Span, z: Span }

// `extent` is the turned building's. `free` is those of `over` that are never parts of objects.
// `over_protected` is the building's cells that have been found to lie over a protected object,
// which is one that joins an unknown block.
pub type Paste {
  pub readonly inputs: read Inputs,
  pub readonly sizes: Sizes,
  pub readonly orientation: Orientation,
  pub readonly at: Point,
  pub readonly extent: Extent,
  pub readonly overlap: Overlap,
  pub readonly batch_height: Size,
  pub readonly traits: Traits,
  pub readonly map_traits: Traits,
  pub readonly over: KindSet,
  pub readonly free: KindSet,
  pub readonly stand_in: StandIn?,
  pub readonly over_protected: Set<Int> = Set(),
}
  claim @batch_height > 0
  claim @extent == @orientation.extent(@inputs.building.extent)
  claim @overlap.is_between(@extent, @at, @inputs.map.extent)
  claim every kind: u8 {
    if @free.has(kind) { @over.has(kind) and not @map_traits.may_be_joined(kind) }
  }

pub fn Paste.new(inputs: Inputs, request: Request, table: Directions, sizes: Sizes) -> Paste {
  from inputs

  // Only air and the kinds that were asked for may be overwritten.
  claim every kind: u8 {
    result.over.has(kind) == (kind == air.kind or request.over.has(kind))
  }

  claim every block: Block {
    result.map_traits.is_unknown(block) == table.is_unknown(block)
  }

  claim result.over_protected.is_empty()
  claim result.at == request.at
    and result.orientation == request.orientation
    and identical(result.stand_in, request.stand_in)
    and identical(result.inputs, inputs)
  claim every block: Block {
    table.rewrites(block, result.traits.recoded(block), request.orientation)
  }

  claim every block: Block {
    (result.traits.flaw(block) == :no_mirror) == table.has_no_form(block, request.orientation)
  }

  extent = request.orientation.extent(inputs.building.extent)
  map_traits = Traits.new(table, Orientation {})
  over = KindSet.where(kind => kind == air.kind or request.over.has(kind))
  Paste {
    inputs,
    sizes,
    orientation: request.orientation,
    at: request.at,
    extent,
    overlap: overlap(extent, request.at, inputs.map.extent),
    batch_height: slab.batch_height(extent, sizes),
    traits: Traits.new(table, request.orientation),
    map_traits,
    over,
    free: KindSet.where(kind => over.has(kind) and not map_traits.may_be_joined(kind)),
    stand_in: request.stand_in,
  }
}

// If the building misses the map, all three spans are empty.
spec fn Overlap.is_between(self, building: Extent, at: Point, map: Extent) -> Bool {
  (x, y, z) = (
    ends(at.x, building.width, map.width),
    ends(at.y, building.height, map.height),
    ends(at.z, building.depth, map.depth),
  )
  if x.0 < x.1 and y.0 < y.1 and z.0 < z.1 {
    (@x.from, @x.to) == x and (@y.from, @y.to) == y and (@z.from, @z.to) == z
  } else {
    @x.to == 0 and @y.to == 0 and @z.to == 0
  }
}

fn overlap(building: Extent, at: Point, map: Extent) -> Overlap {
  claim result.is_between(building, at, map)
  claim every cell: Point {
    result.has(cell)
      == (building.has(cell)
        and 0 <= cell.x + at.x < map.width
        and 0 <= cell.y + at.y < map.height
        and 0 <= cell.z + at.z < map.depth)
  }

  x = span(at.x, building.width, map.width)
  y = span(at.y, building.height, map.height)
  z = span(at.z, building.depth, map.depth)
  nothing = Span { from: 0, to: 0 }
  if [x, y, z].any(each => each.size() == 0) {
    Overlap { x: nothing, y: nothing, z: nothing }
  } else {
    Overlap { x, y, z }
  }
}

fn span(offset: Int, length: Size, map_length: Size) -> Span {
  Span { from: (-offset).clamp(0, length), to: (map_length - offset).clamp(0, length) }
}

pub fn Overlap.has(self, cell: Point) -> Bool {
  @x.has(cell.x) and @y.has(cell.y) and @z.has(cell.z)
}

pub fn Paste.map(self) -> read GridFile { @inputs.map }

// Where the map's file has the kind that's under this cell of the building.
pub fn Paste.offset_under(self, cell: Point) -> Size {
  grid.kind_offset(@map().extent, cell.plus(@at))
}

// The building's cell that lies over this one of the map, if there is one.
pub fn Paste.cell_over(self, point: Point) -> Size? {
  cell = Point { x: point.x - @at.x, y: point.y - @at.y, z: point.z - @at.z }
  if @extent.has(cell) { @extent.index(cell) } else { none }
}

pub fn Paste.protect_under(edit self, cells: [Size]) {
  claim every cell: Size {
    @over_protected.has(cell) == (cells.has(cell) or (old @over_protected).has(cell))
  }

  for cell in cells { @over_protected.add(cell) }
}

// Whether this cell of the building may overwrite the block that the map has under it.
pub inline fn Paste.may_overwrite(self, cell: Int, under: Block) -> Bool {
  @over.has(under.kind)
    and not @map_traits.is_unknown(under)
    and not (@map_traits.is_joined(under) and @over_protected.has(cell))
}

// What the input files hold. The claims are about whatever that is, as long as it doesn't change.
pub data Contents { building: List<u8>, mask: List<u8>, map: List<u8> }

// All that this call has read from the inputs agrees with `files`.
pub spec fn Paste.has_read(self, files: Contents) -> Bool {
  @inputs.building.holds(files.building)
    and @inputs.map.holds(files.map)
    and if @inputs.mask is some(mask) { mask.holds(files.mask) }
}

// The block in a cell of the turned building, with its old code.
pub spec fn Paste.block(self, files: Contents, cell: Point) -> Block {
  require @extent.has(cell)

  before = @inputs.building.extent
  grid.block_in(files.building, before, @orientation.origin(cell, before))
}

// A cell is wanted where the mask isn't air, or if there's no mask, where the building isn't.
pub spec fn Paste.wants(self, files: Contents, cell: Point) -> Bool {
  require @extent.has(cell)

  before = @inputs.building.extent
  chooser = if @inputs.mask is none { files.building } else { files.mask }
  grid.byte_in(chooser, before, 0, @orientation.origin(cell, before)) != air.kind
}

// It misses the map, or the map's block there may not be overwritten.
pub spec fn Paste.lacks_room(self, files: Contents, cell: Point) -> Bool {
  require @extent.has(cell)

  under = grid.block_in(files.map, @inputs.map.extent, cell.plus(@at))
  not @overlap.has(cell)
    or not @over.has(under.kind)
    or @map_traits.is_unknown(under)
    or (@map_traits.is_joined(under)
      and @over_protected.has(@extent.number(cell.x, cell.y, cell.z)))
}

// It has no room, or its code has no new form.
pub spec fn Paste.is_obstructed(self, files: Contents, cell: Point) -> Bool {
  require @extent.has(cell)

  @lacks_room(files, cell) or @traits.flaw(@block(files, cell)) is not none
}

pub spec fn Paste.calls_for_stand_in(self, files: Contents, cell: Point) -> Bool {
  require @extent.has(cell)

  @stand_in is not none
    and @wants(files, cell)
    and @traits.flaw(@block(files, cell)) == :no_mirror
    and not @lacks_room(files, cell)
}

// Where the map's file has the kind, in plane 0, or the state, in plane 1, that's under a cell.
pub spec fn Paste.offset(self, plane: Int, cell: Point) -> Int {
  grid.header_size
    + @inputs.map.extent.number(cell.x + @at.x, 2 * (cell.y + @at.y) + plane, cell.z + @at.z)
}

// A few layers of the turned building and its mask.
pub data Layers { building: Slab, mask: Slab? }

pub spec fn Layers.are_for(self, paste: Paste) -> Bool {
  @building.is_of(paste.inputs.building, paste.orientation, 2)
    and if @mask is some(mask) {
      paste.inputs.mask is some(file)
        and mask.is_of(file, paste.orientation, 1)
        and mask.layers == @building.layers
    } else {
      paste.inputs.mask is none
    }
}

pub spec fn Layers.wants(self, cell: Point) -> Bool {
  (if @mask is some(mask) { mask.byte(0, cell) } else { @building.byte(0, cell) }) != air.kind
}

// They hold these layers of the building and its mask, as the files have them, turned.
pub spec fn Layers.show(self, paste: Paste, files: Contents) -> Bool {
  every cell: Point {
    if paste.extent.has(cell) and @building.layers.has(cell.y) {
      @building.block(cell) == paste.block(files, cell) and @wants(cell) == paste.wants(files, cell)
    }
  }
}

pub fn Paste.new_layers(self) -> Layers {
  claim result.are_for(self)

  Layers {
    building: Slab.new(@inputs.building, @orientation, @sizes),
    mask: if @inputs.mask is some(mask) {
      Slab.new(mask, @orientation, @sizes, has_states: false)
    } else {
      none
    },
  }
}

pub fn Layers.load(edit self, _paste: Paste, layers: Span) {
  claim @building.layers == layers
  claim if succeeds and (old self).are_for(_paste) { @are_for(_paste) }
  claim every files: Contents {
    if succeeds and (old self).are_for(_paste) and _paste.has_read(files) { @show(_paste, files) }
  }

  @building.load(layers)
  if edit @mask is some(mask) { mask.load(layers) }
}

// Some of a row's cells, from `start` on.
pub inline fn Layers.run(self, paste: Paste, start: Point, size: Size) -> Run {
  claim result.kinds.size == size
  claim every cell: Point {
    if @are_for(paste) and paste.extent.has(cell) and is_in_run(cell, start, size) {
      at = cell.x - start.x
      Block { kind: result.kinds[at], state: result.states[at] } == @building.block(cell)
        and (result.mask[at] != 0) == @wants(cell)
    }
  }

  first: Size = start.z * paste.extent.width + start.x
  kinds = @building.plane(start.y, 0)[first..][..size]
  Run {
    kinds,
    states: @building.plane(start.y, 1)[first..][..size],
    mask: if @mask is some(mask) { mask.plane(start.y, 0)[first..][..size] } else { kinds },
  }
}

// Makes a cell unwanted, if it's in these layers.
pub fn Layers.leave_out(edit self, _paste: Paste, cell: Size) {
  claim @building.layers == old @building.layers
  claim if (old self).are_for(_paste) {
    @are_for(_paste) and every point: Point {
      if _paste.extent.has(point) and @building.layers.has(point.y) {
        @wants(point)
            == ((old self).wants(point) and _paste.extent.number(point.x, point.y, point.z) != cell)
          and if @wants(point) { @building.block(point) == (old @building).block(point) }
      }
    }
  }

  if edit @mask is some(mask) {
    mask.put(0, cell, air.kind)
  } else {
    @building.put(0, cell, air.kind)
  }
}

// Gives a cell this block, and makes it wanted, if it's in these layers.
pub fn Layers.put(edit self, _paste: Paste, cell: Size, block: Block) {
  proved require block.kind != air.kind

  claim @building.layers == old @building.layers
  claim if (old self).are_for(_paste) {
    @are_for(_paste) and every point: Point {
      if _paste.extent.has(point) and @building.layers.has(point.y) {
        is_put = _paste.extent.number(point.x, point.y, point.z) == cell
        @wants(point) == (is_put or (old self).wants(point))
          and @building.block(point) == if is_put { block } else { (old @building).block(point) }
      }
    }
  }

  @building.put(0, cell, block.kind)
  @building.put(1, cell, block.state)
  if edit @mask is some(mask) { mask.put(0, cell, block.kind) }
}
