// Turns a building and pastes it into a map, in two passes over the building. The first finds what
// has to be left out or removed, and the second copies the rest.
import ./directions { Directions }
import ./draft { Draft }
import ./jobs
import ./listing { Listing }
import ./placing { Inputs, Paste, Request }
import ./planning { OverProtected, Plan }
import ./sizes { Sizes }
import ./stamping { Copier }
import ./survey { Findings, Surveyor }

// Writes the new map. Returns the wanted cells that were left out, and the map's objects that were
// removed.
pub fn paste(
  inputs: Inputs,
  out: Draft,
  request: Request,
  table: Directions,
  sizes: Sizes = Sizes {},
) -> Listing {
  var job = Paste.new(inputs, request, table, sizes)
  plan = planning.plan(job, survey_and_copy_below(job, out)) catch OverProtected(found) {
    plan_again(edit job, found.cells)
  }

  stretches = stamping.later_stretches(job, plan)
  _ = jobs.map(
    stretches.size,
    () => Copier.new(job),
    (edit copier, at) => copier.copy_stretch(job, plan, stretches[at], out),
  )

  inputs.check_unchanged()
  var notes = take plan.inside
  notes.append(take plan.outside)
  Listing { notes, building: job.extent, map: inputs.map.extent, at: request.at }
}

// The first pass is repeated, so that the cells over protected objects are ordinary collisions.
fn plan_again(edit job: Paste, over_protected: [Size]) -> Plan {
  job.protect_under(over_protected)
  batches = survey.batches(job)
  findings = jobs.map(
    batches.size,
    () => Surveyor.new(job),
    (edit surveyor, at) => surveyor.survey(job, batches[at]),
  )

  planning.plan(job, findings) catch OverProtected(_) {
    job.inputs.check_unchanged()
    panic("the first plan found every protected object")
  }
}

// The layers under the building don't wait for the plan, so the disk has work to do meanwhile.
fn survey_and_copy_below(job: Paste, out: Draft) -> List<Findings> {
  below = stamping.stretches_below(job)
  batches = survey.batches(job)
  results = jobs.map(
    below.size + batches.size,
    () => (Copier.new(job), Surveyor.new(job)),
    (edit worker, at) => if at < below.size {
      worker.0.copy_stretch(job, Plan.empty(), below[at], out)
      none
    } else {
      some(worker.1.survey(job, batches[at - below.size]))
    },
  )

  var findings = List<Findings>()
  for result in take results {
    if take result is some(found) { findings.push(found) }
  }

  findings
}
