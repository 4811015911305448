// Turns a building and pastes it into a map, in two passes over the building. The first finds what
// has to be left out or removed, and the second copies the rest.
import ./directions { Directions }
import ./draft { Draft }
import ./listing { Listing }
import ./placing { Inputs, Paste, Request }
import ./planning
import ./sizes { Sizes }
import ./stamping
import ./survey

// Writes the new map. Returns the wanted cells that were left out, and the map's objects that were
// removed.
pub fn paste(
  inputs: Inputs,
  out: Draft,
  request: Request,
  table: Directions,
  sizes: Sizes = Sizes {},
) -> Listing {
  job = Paste.new(inputs, request, table, sizes)

  // The layers under the building go first, so that the disk has work to do during the survey.
  // Those over it go last, since they're mostly air, which can be read while the disk catches up.
  stamping.copy_layers_below(job, out)
  plan = planning.plan(job, survey.survey(job))
  stamping.copy_the_rest(job, plan, out)

  inputs.building.check_unchanged()
  if inputs.mask is some(mask) { mask.check_unchanged() }
  inputs.map.check_unchanged()
  var notes = take plan.inside
  notes.append(take plan.outside)
  Listing { notes, building: job.extent, map: inputs.map.extent, at: request.at }
}
