// Turns and mirrors a whole grid in place.
import ./directions { Directions }
import ./geometry { Orientation, Point }
import ./grid { Block, Grid }
import ./listing { Entry }
import ./lookup { Lookup }
import ./planes
import ./traits { Traits }

// Moves every block and rewrites its direction code. A code that has no new form stays as it is.
pub fn turn(edit cells: Grid, orientation: Orientation, table: Directions) {
  if orientation == Orientation {} { return }

  changes = Lookup.new(block => changed_bits(block, orientation, table))
  extent = cells.extent
  _ = cells.edit_layers<u8>(0, extent.height, (edit scratch, _, edit kinds, edit states) => {
    changes.toggle(kinds, edit states)
    scratch.clear()
    scratch.extend(states)
    planes.orient(scratch, edit states, extent.width, extent.depth, orientation)
    scratch.copy_from(kinds)
    planes.orient(scratch, edit kinds, extent.width, extent.depth, orientation)
  })

  cells.reshape(orientation)
}

fn changed_bits(block: Block, orientation: Orientation, table: Directions) -> u8 {
  code = table.oriented_code(block, orientation) else return 0
  u8(code ^ block.code())
}

// Lists the blocks of a turned grid whose codes couldn't be rewritten.
pub fn flawed_blocks(cells: Grid, orientation: Orientation, table: Directions) -> List<Entry> {
  known = Traits.new(table, orientation)
  width = cells.extent.width
  var entries = List<Entry>()
  for y in 0..cells.extent.height {
    (kinds, states) = cells.layer(y)
    known.bytes.each_marked(kinds, states, index => {
      block = Block { kind: kinds[index], state: states[index] }
      if known.flaw(block) is some(flaw) {
        at = Point { x: index % width, y, z: index / width }
        entries.push(Entry { reason: :flawed(flaw), at, block })
      }
    })
  }

  entries
}
