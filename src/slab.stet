// A few layers of a building, read from its file and turned on the way. Their codes aren't
// rewritten until `recode`.
import ./geometry { Extent, Orientation, Span }
import ./grid
import ./grid_file { GridFile, Window }
import ./planes
import ./sizes { Sizes }
import ./traits { Traits }

// `bytes` is laid out as in a grid file, except that a mask needs only one plane in each layer.
pub type Slab {
  window: Window,
  before: Extent,
  orientation: Orientation,
  band_rows: Size,
  planes_per_layer: Size,
  pub readonly layers: Span = Span { from: 0, to: 0 },
  pub readonly bytes: List<u8> = [],
}

pub fn Slab.new(
  building: GridFile,
  orientation: Orientation,
  sizes: Sizes,
  has_states: Bool = true,
) -> Slab {
  Slab {
    window: building.window(sizes.piece_bytes),
    before: building.extent,
    orientation,
    band_rows: sizes.piece_bytes.ceil_div(building.extent.width).round_up(planes.tile_rows),
    planes_per_layer: if has_states { 2 } else { 1 },
  }
}

// The number of layers that a core takes at a time.
pub fn batch_height(extent: Extent, sizes: Sizes) -> Size {
  max(sizes.batch_cells / extent.area(), 1)
}

pub fn Slab.load(edit self, layers: Span) {
  @layers = layers
  @bytes.grow_to(@planes_per_layer * @before.area() * layers.size(), 0)
  @bytes.truncate(@planes_per_layer * @before.area() * layers.size())
  for y in layers.from..layers.to {
    for plane in 0..@planes_per_layer { @load_plane(y, plane) }
  }
}

fn Slab.load_plane(edit self, y: Size, plane: Size) {
  Extent { width, depth, .. } = @before
  area = @before.area()
  start = grid.layer_offset(@before, y) + plane * area
  edit target = @bytes[@plane_start(y, plane)..][..area]
  var row: Size = 0
  while row < depth {
    // Rows that wouldn't fill a tile join the band before them.
    rows = if depth - row < @band_rows + planes.tile_rows { depth - row } else { @band_rows }
    band = @window.read(start + row * width, rows * width)
    planes.orient(band, row, edit target, width, depth, @orientation)
    row += rows
  }
}

inline fn Slab.plane_start(self, y: Size, plane: Size) -> Size {
  ((y - @layers.from) * @planes_per_layer + plane) * @before.area()
}

// Plane 0 is the layer's kinds, and plane 1 its states.
pub inline fn Slab.plane(self, y: Size, plane: Size) -> [u8] {
  @bytes[@plane_start(y, plane)..][..@before.area()]
}

// Does nothing if the cell is in another layer.
pub fn Slab.make_air(edit self, cell: Size) {
  area = @before.area()
  y = cell / area
  if @layers.has(y) { @bytes[@plane_start(y, 0) + cell % area] = grid.air.kind }
}

// Rewrites each direction code. One that has no new form stays as it is, and `flawed` is given its
// cell's index in the turned building, and its block.
pub fn Slab.recode(edit self, known: Traits, flawed: fn(Size, grid.Block)) {
  area = @before.area()
  for y in @layers.from..@layers.to {
    edit layer = @bytes[@plane_start(y, 0)..][..2 * area]
    known.recode(layer[..area], edit layer[area..], (at, block) => flawed(y * area + at, block))
  }
}
