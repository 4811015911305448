// Runs jobs that use files on all cores. Unlike with `cores.map`, a core keeps its buffers from one
// job to the next.
import cores
import tasks

type Counter { next: Size = 0 }

fn Counter.draw(edit self) -> Size {
  @next += 1
  @next - 1
}

locked port Tickets = Counter { draw }

// Starts jobs `0..count` in order, and returns their results in order.
pub fn map<S, R: Copy + Owned, E: Copy>(
  count: Size,
  new_buffers: concurrent fn() -> S,
  work: concurrent fn(edit S, Size) -> R fails E,
) -> List<R> {
  workers = List.filled_by(min(count, cores.count()), worker => worker)
  var done = with Tickets = Counter {} {
    cores.map(workers, _ => {
      var buffers = new_buffers(), results = List<(Size, R)>()
      loop {
        job = Tickets.draw()
        if job >= count { return results }
        results.push((job, work(edit buffers, job)))

        // This lets a draft's flushes start. A canceled job ends at its next read.
        _ = tasks.yield_now()
      }
    })
  }

  var in_order = List<R?>.filled(count, none)
  for results in take done {
    for (job, result) in take results { in_order[job] = result }
  }

  var results = List<R>()
  for result in take in_order { results.push(result else panic("every job was drawn")) }
  results
}
