// Turns and mirrors a whole building.
import ./directions { Directions }
import ./draft { Draft }
import ./geometry { Orientation, Span }
import ./grid { Block, Grid }
import ./grid_file { GridFile }
import ./jobs
import ./listing { Listing, Note }
import ./lookup { Lookup }
import ./planes
import ./sizes { Sizes }
import ./slab { Slab }
import ./traits { Traits }

// Moves every block and rewrites its direction code. A code that has no new form stays as it is.
pub fn turn(edit cells: Grid, orientation: Orientation, table: Directions) {
  if orientation == Orientation {} { return }

  changes = Lookup.new(block => changed_bits(block, orientation, table))
  extent = cells.extent
  _ = cells.edit_layers<u8>(0, extent.height, (edit scratch, _, edit kinds, edit states) => {
    changes.toggle(kinds, edit states)
    scratch.clear()
    scratch.extend(states)
    planes.orient(scratch, 0, edit states, extent.width, extent.depth, orientation)
    scratch.copy_from(kinds)
    planes.orient(scratch, 0, edit kinds, extent.width, extent.depth, orientation)
  })

  cells.reshape(orientation)
}

fn changed_bits(block: Block, orientation: Orientation, table: Directions) -> u8 {
  code = table.oriented_code(block, orientation) else return 0
  u8(code ^ block.code())
}

// Writes the turned building, and lists the blocks whose codes couldn't be rewritten.
pub fn write_turned(
  building: GridFile,
  out: Draft,
  orientation: Orientation,
  table: Directions,
  sizes: Sizes = Sizes {},
) -> Listing {
  known = Traits.new(table, orientation)
  extent = orientation.extent(building.extent)
  batches = Span { from: 0, to: extent.height }.pieces(slab.batch_height(extent, sizes))
  out.write(0, grid.encode_header(extent))
  notes = jobs.map(
    batches.size,
    () => Slab.new(building, orientation, sizes),
    (edit turned, job) => {
      var flawed = List<Note>()
      turned.load(batches[job])
      turned.recode(known, (cell, block) => {
        flaw = known.flaw(block) else panic("a code with no new form has a flaw")
        flawed.push(Note { reason: :flawed(flaw), cell, block })
      })

      out.write(grid.layer_offset(extent, batches[job].from), turned.bytes)
      flawed
    },
  )

  building.check_unchanged()
  Listing { notes, building: extent, map: extent }
}
