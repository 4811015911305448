import io
import sockets { FakeSignals, Signals }
import system { Disk, FakeDisk, Fs }
import unix { FileControl, FileInfo }
import ../directions
import ../faults
import ../geometry { Extent, Orientation, Point, Region }
import ../grid { Grid }
import ../grid_file
import ../listing { Entry }
import ../model { Model }
import ../paste/pasting
import ../paste/setup { Inputs, Request }
import ../samples
import ../sizes { Sizes }
import ./sites { Site, any_site }

with Fs, Disk, FileInfo, FileControl = FakeDisk.new(), Signals = FakeSignals.new()

fn save(chosen: Selection, action: Action) -> Listing {
  draft.save("new", grid.file_size(action.extent(chosen)), out => write(chosen, action, out))
}

fn outcome(site: Site, action: Action) -> (Grid, List<Entry>) {
  listed = save(site.selection(), action)
  (grid_file.open("new").read_all(), samples.entries(listed))
}

test "a copy matches the plain version" (seed: u64) {
  site = any_site(seed)
  expect outcome(site, :copy) == (model.copied(site), model.staying(site))
}

test "an erased map matches the plain version" (seed: u64) {
  site = any_site(seed)
  expect outcome(site, :erase) == (model.erased(site), model.staying(site))
}

test "each wanted block is either copied or listed, and no other is" (seed: u64) {
  site = any_site(seed)
  (building, entries) = outcome(site, :copy)
  listed = Set.of(entries.map(entry => entry.at))
  expect listed.size == entries.size
  for point in samples.points(site.map.extent) {
    is_copied = site.is_in_box(point) and building.block(site.in_box(point)) != grid.air
    expect site.wants(point) == (is_copied or listed.has(point))
    expect not (is_copied and listed.has(point))
  }
}

test "a copy never has a part of an object" (seed: u64) {
  building = Model.of(outcome(any_site(seed), :copy).0)
  for point, _ in building.cells { expect building.is_whole(point) }
}

test "pasting a copy back where it was erased restores the map, and lists nothing" (seed: u64) {
  site = any_site(seed)
  inputs = Inputs {
    building: samples.on_disk("building", outcome(site, :copy).0),
    mask: none,
    map: samples.on_disk("bare", outcome(site, :erase).0),
  }

  request = Request { orientation: Orientation {}, at: site.low }
  listed = draft.save("again", inputs.map.size(), out => {
    pasting.paste(inputs, out, request, samples.demo_table())
  })

  expect samples.entries(listed) == []
  expect io.read("again") == io.read("map")
}

test "an object is erased whole or left whole, whichever of its codes the table lacks" (seed: u64) {
  var site = any_site(seed)
  objects = faults.spoil_codes(edit site.map, 8, seed)
  after = outcome(site, :erase).0
  for object in objects {
    stays = object.all(part => after.block(part) == site.map.block(part))
    expect stays or object.all(part => after.block(part) == grid.air)
  }
}

test "nothing is saved if the map or the mask changes meanwhile" {
  site = any_site(1)
  chosen = Site { ..site, mask: model.copied(site) }.selection()
  samples.change_each_way(each("map", "mask"))
  expect save(chosen, each(Action.all)) fails io.Error { reason: :changed, .. }
  expect io.list_names(".") == ["map", "mask"]
}

// The box has one door and half of another, in so few calls that a fault can be tried at each.
test "whichever call fails, several cores take the right blocks or leave the old file" {
  set_time_limit(120s)
  tall = Extent { width: 1, height: 4, depth: 1 }
  box = Region { at: Point { x: 0, y: 0, z: 0 }, extent: Extent { ..tall, height: 3 } }
  chosen = Selection.new(
    samples.on_disk("map", Grid.new(tall, [64, 0, 64, 8, 64, 16, 64, 24])),
    box,
    samples.on_disk("mask", Grid.new(box.extent, [1, 0, 1, 0, 1, 0])),
    Set(),
    directions.parse("kind 64 door\n0 joins:up\n8 joins:down"),
    Sizes { page_cells: 2, job_bytes: 20 },
  )

  action = each(Action.all)
  expected = match action {
    :copy => Grid.new(box.extent, [64, 0, 64, 8, 0, 0])
    :erase => Grid.new(tall, [0, 0, 0, 0, 64, 16, 64, 24])
  }

  faults.try_each_fault(expected, [2], () => save(chosen, action))
}
