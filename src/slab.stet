// A few layers of a building, read from its file and turned on the way. Their codes aren't
// rewritten until `recode`.
import ./geometry { Extent, Orientation, Span }
import ./grid
import ./grid_file { GridFile, Window }
import ./planes
import ./sizes { Sizes }
import ./traits { Traits }

// `bytes` is laid out as in a grid file.
pub type Slab {
  window: Window,
  before: Extent,
  orientation: Orientation,
  band_rows: Size,
  pub readonly layers: Span = Span { from: 0, to: 0 },
  pub readonly bytes: List<u8> = [],
}

pub fn Slab.new(building: GridFile, orientation: Orientation, sizes: Sizes) -> Slab {
  Slab {
    window: building.window(sizes.piece_bytes),
    before: building.extent,
    orientation,
    band_rows: sizes.piece_bytes.ceil_div(building.extent.width).round_up(planes.tile_rows),
  }
}

// The number of layers that a core takes at a time.
pub fn batch_height(extent: Extent, sizes: Sizes) -> Size {
  max(sizes.batch_cells / extent.area(), 1)
}

pub fn Slab.load(edit self, layers: Span) {
  Extent { width, depth, .. } = @before
  area = @before.area()
  @layers = layers
  @bytes.truncate(2 * area * layers.size())
  @bytes.grow_to(2 * area * layers.size(), 0)
  for plane in 0..2 * layers.size() {
    start = grid.layer_offset(@before, layers.from) + plane * area
    edit target = @bytes[plane * area..][..area]
    var row: Size = 0
    while row < depth {
      // Rows that wouldn't fill a tile join the band before them.
      rows = if depth - row < @band_rows + planes.tile_rows { depth - row } else { @band_rows }
      band = @window.read(start + row * width, rows * width)
      planes.orient(band, row, edit target, width, depth, @orientation)
      row += rows
    }
  }
}

// Rewrites each direction code. One that has no new form stays as it is, and `flawed` is given its
// cell's index in the turned building, and its block.
pub fn Slab.recode(edit self, known: Traits, flawed: fn(Size, grid.Block)) {
  area = @before.area()
  for y in @layers.from..@layers.to {
    edit layer = @bytes[2 * area * (y - @layers.from)..][..2 * area]
    known.recode(layer[..area], edit layer[area..], (at, block) => flawed(y * area + at, block))
  }
}
