// What the tests of a paste and of a box both do to make things go wrong.
import io
import random
import sim
import system { Disk, FakeDisk }
import ./geometry { Point }
import ./grid { Block, Grid }
import ./grid_file
import ./listing { Listing }
import ./model { Model }
import ./samples

// This says which kind of fake `Disk.restart` is for. The disk itself is the calling test's.
with Disk = FakeDisk.new()

// `save` replaces the file "new", and a fault is tried at each of its calls. After a power cut, the
// file has to be the old one or `expected`, and a list has to have just a line in each of `layers`.
pub fn try_each_fault<E>(expected: Grid, layers: [Int], save: fn() -> Listing fails E) {
  io.save("new", "old")

  // A simulation has only so many runs, so each kind of fault gets its own.
  kind: sim.FaultKind =
    each(:error, :cut_short, :slow, :outage, :lost_request, :lost_reply, :late_request)
  listed = simulate(only: [kind], () => some(save()) catch _ { none })

  Disk.restart(0)  // This loses all that wasn't synced.
  if listed is none and io.read("new") == "old".bytes { return }
  expect grid_file.open("new").read_all() == expected
  if listed is some(all) {
    expect samples.entries(all).map(entry => entry.at.y) == layers
  }
}

// Gives about one in `rarity` of the parts of the map's objects a code that the table lacks.
// Returns each part's object as it was drawn, when the table still had all of its codes.
pub fn spoil_codes(edit map: Grid, rarity: Int, seed: u64) -> List<Set<Point>> {
  var rng = random.new(seed)
  drawn = Model.of(map)
  parts = samples.points(drawn.extent).filter(point => drawn.object(point).size > 1)
  for point in parts {
    // None of the demo's objects has a code past 11.
    state = u8(12 + rng.below(4) + 16 * rng.below(16))
    if rng.below(rarity) == 0 { map.put(point, Block { ..map.block(point), state }) }
  }

  parts.map(point => drawn.object(point))
}
