// Tables and grids that the tests of several modules use.
import random
import ./directions { Directions }
import ./geometry { Extent }
import ./grid { Grid }

pub const table_text: Str = embed "../demo/blocks.table"

pub fn demo_table() -> Directions {
  directions.parse(table_text) catch e { panic("the demo's table is valid") }
}

// Any byte may be anywhere.
pub fn noise(extent: Extent, seed: u64) -> Grid {
  var rng = random.new(seed)
  var bytes = List<u8>()
  for _ in 0..2 * extent.width * extent.height * extent.depth { bytes.push(u8(rng.below(256))) }
  Grid.new(extent, bytes)
}
