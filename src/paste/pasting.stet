// Turns a building and pastes it into a map. setup.stet has what was asked for, and then three
// passes run in this order:
// 1. survey.stet lays the building over the map, and notes the cells that can't simply be copied.
// 2. planning.stet decides what's left out, replaced, removed and listed.
// 3. writing.stet copies the map, and carries out the plan on the way.
import ../directions { Directions }
import ../draft { Draft }
import ../geometry { Region }
import ../jobs
import ../listing { Listing }
import ../sizes { Sizes }
import ./planning { OverProtected, Plan }
import ./setup { Inputs, Paste, Request }
import ./survey { Findings, Surveyor }
import ./write_stretches
import ./writing { Writer }

// Writes the new map. Returns the wanted cells that were left out, and the map's objects that were
// removed.
pub fn paste(
  inputs: Inputs,
  out: Draft,
  request: Request,
  table: Directions,
  sizes: Sizes = Sizes {},
) -> Listing {
  var job = Paste.new(inputs, request, table, sizes)
  plan = planning.plan(job, survey_and_copy_below(job, out)) catch OverProtected(found) {
    plan_again(edit job, found.cells)
  }

  stretches = write_stretches.later_stretches(job, plan)
  _ = jobs.map(
    stretches.size,
    () => Writer.new(job),
    (edit writer, at) => writer.write_stretch(job, plan, stretches[at], out),
  )

  inputs.check_unchanged()
  var notes = take plan.inside
  notes.append(take plan.outside)
  Listing { notes, region: Region { at: job.at, extent: job.extent }, map: inputs.map.extent }
}

// The first pass is repeated, so that the cells over protected objects are ordinary collisions.
fn plan_again(edit job: Paste, over_protected: [Size]) -> Plan {
  job.protect_under(over_protected)
  batches = survey.batches(job)
  findings = jobs.map(
    batches.size,
    () => Surveyor.new(job),
    (edit surveyor, at) => surveyor.survey(job, batches[at]),
  )

  planning.plan(job, findings) catch OverProtected(_) {
    job.inputs.check_unchanged()
    panic("the first plan found every protected object")
  }
}

// The layers under the building don't wait for the plan, so the disk has work to do meanwhile.
fn survey_and_copy_below(job: Paste, out: Draft) -> List<Findings> {
  below = write_stretches.stretches_below(job)
  batches = survey.batches(job)
  results = jobs.map(
    below.size + batches.size,
    () => (Writer.new(job), Surveyor.new(job)),
    (edit worker, at) => if at < below.size {
      worker.0.write_stretch(job, Plan.empty(), below[at], out)
      none
    } else {
      some(worker.1.survey(job, batches[at - below.size]))
    },
  )

  var findings = List<Findings>()
  for result in take results {
    if take result is some(found) { findings.push(found) }
  }

  findings
}
