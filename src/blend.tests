import random

test "just the cells that need a closer look are picked out" (size: u8, seed: u64) {
  var rng = random.new(seed), rows = List<List<u8>>()
  for _ in 0..4 {
    var row = List<u8>()
    for _ in 0..size { row.push(u8(rng.below(4) * 85)) }
    rows.push(row)
  }

  run = Run { kinds: rows[0], states: rows[1], mask: rows[2] }
  special = Lookup.new(block => if block.kind == 170 and block.code() == 5 { 1 } else { 0 })
  var found = List<Int>()
  pick_out(run, rows[3], special, KindSet.where(kind => kind != 255), edit found)
  expect found == List
    .filled_by(size, at => Int(at))
    .filter(
      at => (run.kinds[at] == 170 and run.states[at] == 85)
        or (run.mask[at] != 0 and rows[3][at] == 255)
    )
}
