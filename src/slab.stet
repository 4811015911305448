// A few layers of a building, read from its file and turned on the way. Their codes aren't
// rewritten until `recode`.
import ./geometry { Extent, Orientation, Point, Span }
import ./grid
import ./grid_file { GridFile, Window }
import ./planes
import ./sizes { Sizes }
import ./traits { Traits }

part proofs/slab

// `bytes` is laid out as in a grid file, except that a mask needs only one plane in each layer.
pub type Slab {
  pub readonly window: Window,
  pub readonly before: Extent,
  pub readonly orientation: Orientation,
  band_rows: Size,
  pub readonly planes_per_layer: Size,
  pub readonly layers: Span = Span { from: 0, to: 0 },
  pub readonly bytes: List<u8> = [],
} where 1 <= planes_per_layer <= 2

pub spec fn Slab.is_of(
  self,
  file: GridFile,
  orientation: Orientation,
  planes_per_layer: Int,
) -> Bool {
  identical(@window.source, file)
    and @before == file.extent
    and @orientation == orientation
    and @planes_per_layer == planes_per_layer
}

// Whether this cell of the turned building is in its layers.
pub spec fn Slab.has(self, cell: Point) -> Bool {
  @orientation.extent(@before).has(cell) and @layers.has(cell.y)
}

pub spec fn Slab.byte(self, plane: Int, cell: Point) -> u8 {
  layer = (cell.y - @layers.from) * @planes_per_layer + plane
  @bytes.get(@orientation.extent(@before).number(cell.x, layer, cell.z)) else 0
}

pub spec fn Slab.block(self, cell: Point) -> grid.Block {
  grid.Block { kind: @byte(0, cell), state: @byte(1, cell) }
}

// Its first `count` planes are those of a file with these contents, turned as the formulas say.
pub spec fn Slab.has_turned(self, contents: [u8], count: Int) -> Bool {
  every cell: Point {
    every plane in 0..@planes_per_layer {
      if @has(cell) and (cell.y - @layers.from) * @planes_per_layer + plane < count {
        @byte(plane, cell)
          == grid.byte_in(contents, @before, plane, @orientation.origin(cell, @before))
      }
    }
  }
}

pub fn Slab.new(
  building: GridFile,
  orientation: Orientation,
  sizes: Sizes,
  has_states: Bool = true,
) -> Slab {
  Slab {
    window: building.window(sizes.piece_bytes),
    before: building.extent,
    orientation,
    band_rows: sizes.piece_bytes.ceil_div(building.extent.width).round_up(planes.tile_rows),
    planes_per_layer: if has_states { 2 } else { 1 },
  }
}

// The number of layers that a core takes at a time.
pub fn batch_height(extent: Extent, sizes: Sizes) -> Size {
  max(sizes.batch_cells / extent.area(), 1)
}

pub fn Slab.load(edit self, layers: Span) {
  claim @layers == layers and identical(@window.source, old @window.source)
  claim @bytes.size == @planes_per_layer * @before.width * @before.depth * layers.size()
  claim every contents: List<u8> {
    if succeeds and @window.source.holds(contents) {
      @has_turned(contents, @planes_per_layer * layers.size())
    }
  }

  @window.forget()
  @layers = layers
  @bytes.grow_to(@planes_per_layer * @before.area() * layers.size(), 0)
  @bytes.truncate(@planes_per_layer * @before.area() * layers.size())
  for y in layers.from..layers.to {
    invariant every contents: List<u8> {
      if @window.source.holds(contents) {
        @window.has_kept(contents) and @has_turned(contents, (y - layers.from) * @planes_per_layer)
      }
    }

    @load_plane(y, 0)
    if @planes_per_layer == 2 { @load_plane(y, 1) }
  }
}

fn Slab.load_plane(edit self, y: Size, plane: Size) {
  require @layers.has(y), plane < @planes_per_layer

  spec done = (y - old @layers.from) * old @planes_per_layer + plane
  claim identical(@window.source, old @window.source)
  claim every contents: List<u8> {
    if succeeds
        and @window.source.holds(contents)
        and (old @window).has_kept(contents)
        and (old self).has_turned(contents, done) {
      @window.has_kept(contents) and @has_turned(contents, done + 1)
    }
  }

  start = grid.layer_offset(@before, y) + plane * @before.area()
  first = @plane_start(y, plane)
  spec was = self
  read_turned(
    edit @window,
    start,
    edit @bytes[first..][..@before.area()],
    @before,
    @orientation,
    @band_rows,
  )
  prove every contents: List<u8> {
    if was.has_turned(contents, done)
        and is_turned(
          @bytes[first..][..@before.area()],
          contents,
          start,
          @before,
          @orientation,
          @before.depth,
        ) {
      @has_turned(contents, done + 1)
    }
  } by {
    one_more_plane(was, self, contents, y, plane, first, start)
  }
}

fn read_turned(
  edit window: Window,
  start: Size,
  edit target: [u8],
  before: Extent,
  orientation: Orientation,
  band_rows: Size,
) {
  claim identical(window.source, (old window).source)
  claim every contents: List<u8> {
    if succeeds and (old window).has_kept(contents) and window.source.holds(contents) {
      window.has_kept(contents)
        and is_turned(target, contents, start, before, orientation, before.depth)
    }
  }

  Extent { width, depth, .. } = before
  var row: Size = 0
  while row < depth {
    invariant every contents: List<u8> {
      if (old window).has_kept(contents) and window.source.holds(contents) {
        window.has_kept(contents) and is_turned(target, contents, start, before, orientation, row)
      }
    }

    // Rows that wouldn't fill a tile join the band before them.
    rows = if depth - row < band_rows + planes.tile_rows { depth - row } else { band_rows }
    band = window.read(start + row * width, rows * width)

    planes.orient(band, row, edit target, width, depth, orientation)
    row += rows
  }
}

inline fn Slab.plane_start(self, y: Size, plane: Size) -> Size {
  ((y - @layers.from) * @planes_per_layer + plane) * @before.area()
}

// Plane 0 is the layer's kinds, and plane 1 its states.
pub inline fn Slab.plane(self, y: Size, plane: Size) -> [u8] {
  @bytes[@plane_start(y, plane)..][..@before.area()]
}

// Does nothing if the cell is in another layer.
pub fn Slab.put(edit self, plane: Size, cell: Size, byte: u8) {
  require plane < @planes_per_layer

  claim every point: Point {
    every other in 0..@planes_per_layer {
      is_put =
        other == plane and @orientation.extent(@before).number(point.x, point.y, point.z) == cell
      if @has(point) {
        @byte(other, point) == if is_put { byte } else { (old self).byte(other, point) }
      }
    }
  } by {
    place_in_slab(self, point, other, plane, cell)
  }

  area = @before.area()
  y = cell / area
  if @layers.has(y) { @bytes[@plane_start(y, plane) + cell % area] = byte }
}

// Rewrites each direction code. One that has no new form stays as it is, and `flawed` is given its
// cell's index in the turned building, and its block.
pub fn Slab.recode(edit self, known: Traits, flawed: fn(Size, grid.Block)) {
  require @planes_per_layer == 2

  claim @has_recoded(old self, known, @layers.to)

  area = @before.area()
  for y in @layers.from..@layers.to {
    spec was = self
    first = @plane_start(y, 0)
    edit layer = @bytes[first..][..2 * area]
    known.recode(layer[..area], edit layer[area..], (at, block) => flawed(y * area + at, block))
    proof one_more_layer(old self, was, self, known, y, first)
  }
}

// It has the blocks that it had, with their new codes below layer `end`.
pub spec fn Slab.has_recoded(self, was: Slab, known: Traits, end: Int) -> Bool {
  every cell: Point {
    if @has(cell) {
      @block(cell) == if cell.y < end { known.recoded(was.block(cell)) } else { was.block(cell) }
    }
  }
}
