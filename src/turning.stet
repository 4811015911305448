// Turns and mirrors a whole building.
import ./directions { Directions }
import ./draft { Draft }
import ./geometry { Orientation, Span }
import ./grid
import ./grid_file { GridFile }
import ./jobs
import ./listing { Listing, Note }
import ./sizes { Sizes }
import ./slab { Slab }
import ./traits { Traits }

// Writes the turned building, and lists the blocks whose codes couldn't be rewritten.
pub fn write_turned(
  building: GridFile,
  out: Draft,
  orientation: Orientation,
  table: Directions,
  sizes: Sizes = Sizes {},
) -> Listing {
  known = Traits.new(table, orientation)
  extent = orientation.extent(building.extent)
  batches = Span { from: 0, to: extent.height }.pieces(slab.batch_height(extent, sizes))
  out.write(0, grid.encode_header(extent))
  notes = jobs.map(
    batches.size,
    () => Slab.new(building, orientation, sizes),
    (edit turned, job) => {
      var flawed = List<Note>()
      turned.load(batches[job])
      turned.recode(known, (cell, block) => {
        flaw = known.flaw(block) else panic("a code with no new form has a flaw")
        flawed.push(Note { reason: :flawed(flaw), cell, block })
      })

      out.write(grid.layer_offset(extent, batches[job].from), turned.bytes)
      flawed
    },
  )

  building.check_unchanged()
  Listing { notes, building: extent, map: extent }
}
