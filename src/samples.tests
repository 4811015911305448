// Tables and grids that the tests of several modules use.
import file_details
import io
import random
import tasks
import ./directions { Directions }
import ./geometry { Extent, Point }
import ./grid { Block, Grid }
import ./grid_file { GridFile }
import ./listing { Entry, Listing }
import ./sizes { Sizes }

pub const table_text: Str = embed "../demo/blocks.table"

pub fn demo_table() -> Directions {
  directions.parse(table_text) catch e { panic("the demo's table is valid") }
}

pub fn on_disk(name: Str, cells: Grid) -> GridFile {
  io.save("./{name}", concat([grid.encode_header(cells.extent), cells.bytes]), durable: false)
  grid_file.open("./{name}")
}

type Change = grown | cut | overwritten | refilled

// Tries each way that another program may change a grid's file, with and without putting its time
// back.
pub fn change_each_way(name: Str) {
  var bytes = io.read("./{name}")
  bytes[grid.header_size] ^= 1
  file = io.open_to_write("./{name}")
  modified = file.stat().modified
  change = each(Change.all)

  // Only a new size shows within one tick of the disk's clock.
  if change is :overwritten | :refilled { _ = tasks.sleep(1s) }
  match change {
    :grown => file.resize(bytes.size + 1)
    :cut => file.resize(bytes.size - 1)
    :overwritten => file.write_at(0, bytes)
    :refilled => {
      file.resize(0)
      file.write_at(0, bytes)
    }
  }

  if each(false, true) { file_details.set_times("./{name}", modified, modified) }
}

pub fn entries(listed: Listing) -> List<Entry> {
  listed.notes.flat_map(notes => notes.map(note => listed.entry(note)))
}

// Small enough to put seams anywhere in a small grid.
pub fn any_sizes(seed: u64) -> Sizes {
  var rng = random.new(seed)
  Sizes {
    batch_cells: 1 + rng.below(400),
    job_bytes: 1 + rng.below(2000),
    piece_bytes: 1 + rng.below(200),
    page_cells: 1 + rng.below(300),
    cells_read_per_part: 1 << rng.below(11),
  }
}

// Any byte may be anywhere.
pub fn noise(extent: Extent, seed: u64) -> Grid {
  var rng = random.new(seed)
  var bytes = List<u8>()
  for _ in 0..2 * extent.width * extent.height * extent.depth { bytes.push(u8(rng.below(256))) }
  Grid.new(extent, bytes)
}

pub fn points(extent: Extent) -> List<Point> {
  var all = List<Point>()
  for y in 0..extent.height {
    for z in 0..extent.depth {
      for x in 0..extent.width { all.push(Point { x, y, z }) }
    }
  }

  all
}

pub fn empty(extent: Extent) -> Grid {
  Grid.new(extent, List.filled(2 * extent.width * extent.height * extent.depth, u8(0)))
}

// The demo's kinds, and one that isn't in its table.
pub const kinds: List<u8> = [0, 1, 2, 17, 26, 53, 63, 64, 66, 67, 118, 155, 200, 235, 255]

// Runs of the demo's kinds, with any state.
pub fn jumble(extent: Extent, seed: u64) -> Grid {
  var rng = random.new(seed), cells = noise(extent, seed), kind: u8 = 0
  run_length = 1 + rng.below(16)
  for point in points(extent) {
    if rng.below(run_length) == 0 { kind = kinds[rng.below(kinds.size)] }
    cells.put(point, Block { ..cells.block(point), kind })
  }

  cells
}

// A door, a bed, a desk, a pillar and a well, as each cell's x, y, z, kind and code.
const objects: List<List<(Int, Int, Int, u8, u8)>> = [
  [(0, 0, 0, 64, 1), (0, 1, 0, 64, 8)],
  [(0, 0, 0, 26, 0), (0, 0, 1, 26, 8)],
  [(0, 0, 0, 200, 0), (1, 0, 0, 200, 4)],
  [(0, 0, 0, 155, 0), (0, 1, 0, 155, 1), (0, 2, 0, 155, 2)],
  [(0, 0, 0, 118, 0), (1, 0, 0, 118, 1), (1, 0, 1, 118, 2), (0, 0, 1, 118, 3)],
]

// A jumble that's been partly cleared, with objects on top. Some are cut off or overlap.
pub fn village(extent: Extent, seed: u64) -> Grid {
  var rng = random.new(seed), cells = jumble(extent, seed)
  emptiness = 1 + rng.below(10)
  for point in points(extent) {
    if rng.below(emptiness) != 0 { cells.put(point, grid.air) }
  }

  for corner in points(extent) {
    if rng.below(8) != 0 { continue }
    for (x, y, z, kind, code) in objects[rng.below(objects.size)] {
      point = corner.plus(Point { x, y, z })
      if extent.has(point) {
        cells.put(point, Block { kind, state: code + 16 * u8(rng.below(16)) })
      }
    }
  }

  cells
}
