// Copies a box out of a map, or erases it. selection.stet has what was asked for, and the three
// passes run in this order:
// 1. survey.stet reads the box, and notes the blocks that may have to stay in the map.
// 2. planning.stet decides which of them stay, and why.
// 3. writing.stet takes the rest.
import ../draft { Draft }
import ../geometry { Span }
import ../grid
import ../jobs
import ../listing { Listing }
import ./planning
import ./selection { Selection }
import ./survey
import ./writing { Action, Writer }

// Writes the building or the new map. Returns the wanted blocks that weren't taken.
pub fn write(chosen: Selection, action: Action, out: Draft) -> Listing {
  staying = planning.find_staying(chosen, survey.scan(chosen))
  extent = action.extent(chosen)
  out.write(0, grid.encode_header(extent))
  stretches = Span { from: 0, to: grid.file_size(extent) }.pieces(chosen.sizes.job_bytes)
  _ = jobs.map(
    stretches.size,
    () => Writer.new(chosen, action),
    (edit writer, job) => writer.write(chosen, staying, stretches[job], out),
  )

  chosen.check_unchanged()
  Listing { notes: [staying], region: chosen.frame, map: chosen.map.extent }
}
