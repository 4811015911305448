import io
import sockets { FakeSignals, Signals }
import system { Disk, FakeDisk, Fs }
import unix { FileControl, FileInfo }
import ./geometry { Extent, Step }
import ./grid { Grid }
import ./listing { Entry }
import ./model { Model }
import ./samples { demo_table, jumble, noise }

// From one cell to more than a tile each way.
type Across = Int where 1 <= it <= 40
type Low = Int where 1 <= it <= 2
type Chain = List<Step> where it.size <= 5

with Fs, Disk, FileInfo, FileControl = FakeDisk.new(), Signals = FakeSignals.new()

fn turned(cells: Grid, steps: [Step], sizes: Sizes) -> (Grid, List<Entry>) {
  building = samples.on_disk("building", cells)
  listed = draft.save("new", building.size(), out => {
    write_turned(building, out, Orientation.of(steps), demo_table(), sizes)
  })

  (grid_file.open("new").read_all(), samples.entries(listed))
}

fn after(cells: Grid, steps: [Step]) -> Grid { turned(cells, steps, Sizes {}).0 }

test "four quarter turns restore every byte" (
  width: Across,
  height: Low,
  depth: Across,
  seed: u64,
) {
  extent = Extent { width, height, depth }
  for start in [noise(extent, seed), jumble(extent, seed)] {
    for step in [Step.right, :left] {
      expect after(after(after(after(start, [step]), [step]), [step]), [step]) == start
    }
  }
}

test "two mirrors restore every byte" (width: Across, depth: Across, seed: u64) {
  start = jumble(Extent { width, height: 1, depth }, seed)
  for step in [Step.mirror_x, :mirror_z] { expect after(after(start, [step]), [step]) == start }
}

test "any chain matches the plain version" (
  steps: Chain,
  width: Across,
  height: Low,
  depth: Across,
  seed: u64,
) {
  start = jumble(Extent { width, height, depth }, seed)
  expect after(start, steps) == Model.of(start).turned(steps).grid()
}

test "every pair of steps matches the plain version, in whole tiles" {
  steps = [each(Step.all), each(Step.all)]
  start = jumble(Extent { width: 35, height: 1, depth: 33 }, 7)
  expect after(start, steps) == Model.of(start).turned(steps).grid()
}

test "layers that share a batch don't mix" {
  start = jumble(Extent { width: 3, height: 50, depth: 2 }, 7)
  expect after(start, [:left]) == Model.of(start).turned([:left]).grid()
}

test "just the blocks that kept their codes are listed" (steps: Chain, width: Across, seed: u64) {
  start = jumble(Extent { width, height: 2, depth: 5 }, seed)
  plain = Model.of(start).turned(steps)
  expected = samples.points(plain.extent).filter_map(at => {
    cell = plain.cells[at]
    Entry { reason: :flawed(try cell.flaw()), at, block: cell.block }
  })

  expect turned(start, steps, samples.any_sizes(seed)).1 == expected
}

type Deep = Int where 1 <= it <= 130

test "the size of the pieces makes no difference" (
  steps: Chain,
  width: Across,
  depth: Deep,
  seed: u64,
) {
  start = jumble(Extent { width, height: 3, depth }, seed)
  expect turned(start, steps, samples.any_sizes(seed)) == turned(start, steps, Sizes {})
}

test "a building that changes while it's read isn't saved" {
  building = samples.on_disk("building", jumble(Extent { width: 3, height: 2, depth: 2 }, 7))
  samples.change_each_way("building")
  expect draft.save("new", building.size(), out => {
    write_turned(building, out, Orientation {}, demo_table())
  }) fails io.Error { reason: :changed, .. }

  expect io.list_names(".") == ["building"]
}
