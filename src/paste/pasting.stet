// Turns a building and pastes it into a map. setup.stet has what was asked for, and then three
// passes run in this order:
// 1. survey.stet lays the building over the map, and notes the cells that can't simply be copied.
// 2. planning.stet decides what's left out, replaced, removed and listed.
// 3. writing.stet copies the map, and carries out the plan on the way.
import ../directions { Directions }
import ../draft { Draft }
import ../geometry { Region }
import ../jobs
import ../listing { Listing }
import ../sizes { Sizes }
import ./planning { OverProtected, Plan }
import ./setup { Inputs, Paste, Request }
import ./survey { Findings, Surveyor }
import ./write_stretches { Stretch }
import ./writing { Writer }

// Writes the new map. Returns the wanted cells that were left out, and the map's objects that were
// removed.
pub fn paste(
  inputs: Inputs,
  out: Draft,
  request: Request,
  table: Directions,
  sizes: Sizes = Sizes {},
) -> Listing {
  var job = Paste.new(inputs, request, table, sizes)

  // The layers under the building don't wait for the plan, so the disk has work to do meanwhile.
  findings = run_survey(job, write_stretches.stretches_below(job), out)
  plan = planning.plan(job, findings) catch OverProtected(found) {
    plan_again(edit job, found.cells, out)
  }

  write_the_rest(job, plan, out)
  inputs.check_unchanged()
  var notes = take plan.inside
  notes.append(take plan.outside)
  Listing { notes, region: Region { at: job.at, extent: job.extent }, map: inputs.map.extent }
}

// What one core needs for either of `run_survey`'s kinds of job.
data Worker { writer: Writer, surveyor: Surveyor }

// Surveys the whole building. The same cores write the `early` stretches, which need no plan.
fn run_survey(job: Paste, early: [Stretch], out: Draft) -> List<Findings> {
  batches = survey.batches(job)
  results = jobs.map(
    early.size + batches.size,
    () => Worker { writer: Writer.new(job), surveyor: Surveyor.new(job) },
    (edit worker, at) => if at < early.size {
      worker.writer.write_stretch(job, Plan.empty(), early[at], out)
      none
    } else {
      some(worker.surveyor.survey(job, batches[at - early.size]))
    },
  )

  var findings = List<Findings>()
  for result in take results {
    if take result is some(found) { findings.push(found) }
  }

  findings
}

// The survey is repeated, so that the cells over protected objects are ordinary collisions.
fn plan_again(edit job: Paste, over_protected: [Size], out: Draft) -> Plan {
  job.protect_under(over_protected)
  planning.plan(job, run_survey(job, [], out)) catch OverProtected(_) {
    job.inputs.check_unchanged()
    panic("the first plan found every protected object")
  }
}

fn write_the_rest(job: Paste, plan: Plan, out: Draft) {
  stretches = write_stretches.later_stretches(job, plan)
  _ = jobs.map(
    stretches.size,
    () => Writer.new(job),
    (edit writer, at) => writer.write_stretch(job, plan, stretches[at], out),
  )
}
