// Turns a building and pastes it into a map, in two passes over the building. The first finds what
// has to be left out or removed, and the second copies the rest.
import ./directions { Directions }
import ./draft { Draft }
import ./listing { Listing }
import ./placing { Inputs, Paste, Request }
import ./planning
import ./sizes { Sizes }
import ./slab
import ./stamping
import ./survey

// Writes the new map. Returns the wanted cells that were left out, and the map's objects that were
// removed.
pub fn paste(
  inputs: Inputs,
  out: Draft,
  request: Request,
  table: Directions,
  sizes: Sizes = Sizes {},
) -> Listing {
  job = Paste.new(inputs, request, table, sizes)
  plan = planning.plan(job, survey.survey(job))

  var bytes = List.filled(inputs.map.size(), u8(0)), turned = job.new_layers()
  inputs.map.read(0, edit bytes)
  stamping.clear_removed(job, plan, 0, edit bytes)
  for layers in job.overlap.y.pieces(slab.batch_height(job.extent, sizes)) {
    stamping.prepare(job, plan, layers, edit turned)
    stamping.stamp(job, turned, 0, edit bytes)
  }

  out.write(0, bytes)

  inputs.building.check_unchanged()
  if inputs.mask is some(mask) { mask.check_unchanged() }
  inputs.map.check_unchanged()
  var notes = take plan.inside
  notes.append(take plan.outside)
  Listing { notes, building: job.extent, map: inputs.map.extent, at: request.at }
}
