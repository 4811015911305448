// Copies a box out of a map, or erases it, in two passes over the box. The first finds the blocks
// that have to stay, and the second takes the rest.
import ./carving { Action, Carver }
import ./draft { Draft }
import ./geometry { Span }
import ./grid
import ./jobs
import ./listing { Listing }
import ./scanning
import ./selection { Selection }
import ./sifting

// Writes the building or the new map. Returns the wanted blocks that weren't taken.
pub fn write(chosen: Selection, action: Action, out: Draft) -> Listing {
  staying = sifting.sift(chosen, scanning.scan(chosen))
  extent = action.extent(chosen)
  out.write(0, grid.encode_header(extent))
  stretches = Span { from: 0, to: grid.file_size(extent) }.pieces(chosen.sizes.job_bytes)
  _ = jobs.map(
    stretches.size,
    () => Carver.new(chosen, action),
    (edit carver, job) => carver.write(chosen, staying, stretches[job], out),
  )

  chosen.check_unchanged()
  Listing {
    notes: [staying],
    building: chosen.frame.extent,
    map: chosen.map.extent,
    at: chosen.frame.at,
  }
}
