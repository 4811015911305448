// Runs jobs that use files on all cores. Unlike with `cores.map`, a core keeps its buffers from one
// job to the next.
import cores
import tasks

// The jobs that haven't been started.
type Waiting { from: Size, to: Size }

fn Waiting.draw(edit self, is_from_back: Bool) -> Size? {
  // A job is handed out once, and none is skipped.
  claim (result is none) == (old @from >= old @to)
  claim every job: Int {
    (old @from <= job < old @to) == (@from <= job < @to or result == job)
  }

  claim if result is some(job) { not (@from <= job < @to) }

  if @from >= @to { return none }
  if is_from_back { @to -= 1 } else { @from += 1 }
  if is_from_back { @to } else { @from - 1 }
}

locked port Tickets = Waiting { draw }

// Runs jobs `0..count`, and returns their results in order. Half of the cores start from each end.
// The system lets one core at a time write to a file, so put the jobs that write the most first,
// and those that mostly read last.
pub fn map<S, R: Copy + Owned, E: Copy>(
  count: Size,
  new_buffers: concurrent fn() -> S,
  work: concurrent fn(edit S, Size) -> R fails E,
) -> List<R> {
  workers = List.filled_by(min(count, cores.count()), worker => worker)
  var done = with Tickets = Waiting { from: 0, to: count } {
    cores.map(workers, worker => {
      var buffers = new_buffers(), results = List<(Size, R)>()
      loop {
        job = Tickets.draw(worker % 2 == 1) else return results
        results.push((job, work(edit buffers, job)))

        // This lets a draft's flushes start. A canceled job ends at its next read.
        _ = tasks.yield_now()
      }
    })
  }

  var in_order = List<R?>.filled(count, none)
  for results in take done {
    for (job, result) in take results { in_order[job] = result }
  }

  var results = List<R>()
  for result in take in_order { results.push(result else panic("every job was drawn")) }
  results
}
