import io
import random
import sim
import sockets { FakeSignals, Signals }
import system { Disk, FakeDisk, Fs }
import tasks
import unix { FileControl, FileInfo }
import ../faults
import ../geometry { Extent, Orientation, Point, Step }
import ../grid { Block, Grid }
import ../grid_file
import ../listing { Entry }
import ../model { Model }
import ../samples { demo_table, village }
import ./stand_in { StandIn }

with Fs, Disk, FileInfo, FileControl = FakeDisk.new(), Signals = FakeSignals.new()

data Scene {
  building: Grid,
  mask: Grid? = none,
  map: Grid,
  steps: List<Step>,
  at: Point,
  over: Set<u8>,
  stand_in: Block? = none,
  sizes: Sizes = Sizes {},
}

// The building may be wider than a vector, and may hang over any side of the map.
fn scene(seed: u64) -> Scene {
  var rng = random.new(seed)
  var steps = List<Step>(), over = Set<u8>()
  for _ in 0..rng.below(4) { steps.push(Step.all[rng.below(Step.all.size)]) }
  for _ in 0..rng.below(20) { over.add(samples.kinds[rng.below(samples.kinds.size)]) }
  turned = Extent { width: 1 + rng.below(75), height: 1 + rng.below(3), depth: 1 + rng.below(4) }
  room = Extent { width: 1 + rng.below(100), height: 1 + rng.below(5), depth: 1 + rng.below(6) }
  extent = Orientation.of(steps).extent(turned)
  Scene {
    building: village(extent, rng.next()),
    mask: match rng.below(4) {
      0 => samples.jumble(extent, rng.next())
      1 => village(extent, rng.next())
      else => none
    },
    map: village(room, rng.next()),
    steps,
    at: Point { x: rng.below(12) - 4, y: rng.below(3) - 1, z: rng.below(4) - 1 },
    over,
    sizes: if rng.below(8) == 0 { Sizes {} } else { samples.any_sizes(rng.next()) },
  }
}

fn Scene.inputs(self) -> Inputs {
  Inputs {
    building: samples.on_disk("building", @building),
    mask: @mask.map(mask => samples.on_disk("mask", mask)),
    map: samples.on_disk("map", @map),
  }
}

fn Scene.save(self, inputs: Inputs) -> Listing {
  chosen = @stand_in.map(block => StandIn.new(block, demo_table()) catch _ { panic("it's usable") })
  request = Request { orientation: Orientation.of(@steps), at: @at, over: @over, stand_in: chosen }
  draft.save("new", inputs.map.size(), out => paste(inputs, out, request, demo_table(), @sizes))
}

fn Scene.pasted(self) -> (Grid, List<Entry>) {
  listed = @save(@inputs())
  (grid_file.open("new").read_all(), samples.entries(listed))
}

fn Scene.expect_plain_result(self) {
  (map, entries) = @pasted()
  mask = Model.of(@mask else @building).turned(@steps)
  (plain_map, plain_entries) =
    Model.of(@building).turned(@steps).pasted(mask, @map, @at, @over, @stand_in)
  expect map == plain_map
  expect entries == plain_entries
}

test "a paste matches the plain version" (seed: u64) { scene(seed).expect_plain_result() }

// No scene has a block of its kind.
const marker = Block { kind: 99, state: 0xa7 }

// The chain ends mirrored, and the building is strewn with spiral tiles and desks.
fn mirrored_scene(seed: u64) -> Scene {
  var rng = random.new(seed), busy = scene(seed)
  if busy.steps.count(step => step is :mirror_x | :mirror_z) % 2 == 0 { busy.steps.push(:mirror_z) }
  for point in samples.points(busy.building.extent) {
    east = Point { ..point, x: point.x + 1 }
    match rng.below(16) {
      0 => busy.building.put(point, Block {
        kind: 235,
        state: u8(rng.below(4) + 16 * rng.below(16)),
      })
      1 if busy.building.extent.has(east) => {
        busy.building.put(point, Block { kind: 200, state: 0 })
        busy.building.put(east, Block { kind: 200, state: 4 })
      }
      else => {}
    }
  }

  Scene { ..busy, stand_in: marker }
}

test "a paste with a stand-in matches the plain version" (seed: u64) {
  // The stairs would face another way if they were turned, and the tile has no mirrored form.
  block = [marker, Block { kind: 53, state: 18 }, Block { kind: 235, state: 1 }][Int(seed % 3)]
  Scene { ..each(scene(seed), mirrored_scene(seed)), stand_in: block }.expect_plain_result()
}

test "a stand-in is at the place of each replaced block, and nowhere else" (seed: u64) {
  (map, entries) = mirrored_scene(seed).pasted()
  listed = entries.filter(entry => entry.reason is :replaced(_)).map(entry => entry.at)
  found = samples.points(map.extent).filter(point => map.block(point) == marker)
  expect found.size == listed.size and Set.of(found) == Set.of(listed)
}

test "a stand-in changes only no-mirror lines, and what's removed" (seed: u64) {
  busy = mirrored_scene(seed)
  lines = busy.pasted().1.filter(entry => entry.reason is not :removed)
  expect Scene { ..busy, stand_in: none }.pasted().1.filter(entry => entry.reason is not :removed)
    == lines.map(entry => if entry.reason is :replaced(_) {
      Entry { ..entry, reason: :flawed(:no_mirror) }
    } else {
      entry
    })
}

test "a building that misses the map changes nothing" {
  far = each(-2_147_483_648, -100, 100, 2_147_483_647)
  at = each(
    Point { x: far, y: 0, z: 0 },
    Point { x: 0, y: far, z: 0 },
    Point { x: 0, y: 0, z: far },
  )
  missing = Scene { ..scene(1), at }
  expect missing.pasted().0 == missing.map
  missing.expect_plain_result()
}

test "a block that may not be overwritten is still there" (seed: u64) {
  before = each(scene(seed), mirrored_scene(seed))
  after = before.pasted().0
  for point in samples.points(after.extent) {
    block = before.map.block(point)
    if block.kind != 0 and not before.over.has(block.kind) { expect after.block(point) == block }
  }
}

test "each block is either in the new map or in the list" (seed: u64) {
  busy = Scene { ..scene(seed), mask: none }
  (map, entries) = busy.pasted()
  listed = Set.of(entries.filter(entry => entry.reason is not :removed).map(entry => entry.at))
  for point, cell in Model.of(busy.building).turned(busy.steps).cells {
    target = point.plus(busy.at)
    if cell.block.kind != 0 and not listed.has(target) {
      expect map.block(target) == cell.written()
    }
  }
}

test "an empty map never gets a part of an object" (seed: u64) {
  busy = each(scene(seed), mirrored_scene(seed))
  after = Model.of(Scene { ..busy, map: samples.empty(busy.map.extent) }.pasted().0)
  for point, _ in after.cells { expect after.is_whole(point) }
}

test "any part of an object in the new map was a stray part in the old one" (seed: u64) {
  busy = each(scene(seed), mirrored_scene(seed))
  before = Model.of(busy.map)
  after = Model.of(busy.pasted().0)
  for point, cell in after.cells {
    if not after.is_whole(point) {
      expect before.cells[point] == cell and not before.is_whole(point)
    }
  }
}

test "a map's object stays whole or goes whole, whichever of its codes the table lacks" (
  seed: u64,
) {
  var busy = each(scene(seed), mirrored_scene(seed))
  objects = faults.spoil_codes(edit busy.map, 4, seed)
  (after, entries) = busy.pasted()
  removed = Set.of(entries.filter(entry => entry.reason is :removed).map(entry => entry.at))
  for object in objects {
    stays = object.all(part => after.block(part) == busy.map.block(part) and not removed.has(part))
    expect stays or removed.has_all(object)
  }
}

fn pillar_grid(extent: Extent) -> Grid {
  var cells = samples.empty(extent)
  for at in samples.points(extent) {
    state: u8 = if at.y == 0 { 16 } else if at.y < extent.height - 1 { 17 } else { 18 }
    cells.put(at, Block { kind: 155, state })
  }

  cells
}

test "a long object is pasted whole or not at all" {
  extent = Extent { width: 1, height: 50_000, depth: 1 }
  pillar = pillar_grid(extent)
  fits = Scene {
    building: pillar,
    map: samples.empty(extent),
    steps: [],
    at: Point { x: 0, y: 0, z: 0 },
    over: Set(),
  }

  expect fits.pasted() == (pillar, [])
  (map, entries) = Scene { ..fits, at: Point { x: 0, y: 1, z: 0 } }.pasted()
  expect map == fits.map
  expect entries.count(entry => entry.reason is :partner) == extent.height - 1
}

test "a map's object goes whole, however far it reaches below and above the building" (seed: u64) {
  tall = Scene {
    building: Grid.new(Extent { width: 1, height: 1, depth: 1 }, [1, 0]),
    map: pillar_grid(Extent { width: 1, height: 400, depth: 1 }),
    steps: [],
    at: Point { x: 0, y: Int(seed % 400), z: 0 },
    over: Set.of([155]),
    sizes: samples.any_sizes(seed),
  }

  var expected = samples.empty(tall.map.extent)
  expected.put(tall.at, Block { kind: 1 })
  (map, entries) = tall.pasted()
  expect map == expected
  expect entries.size == 400 and entries.all(entry => entry.reason is :removed)
}

test "a map's object stays whole, however far off its unknown block is" (seed: u64) {
  var rng = random.new(seed), map = pillar_grid(Extent { width: 1, height: 400, depth: 1 })
  map.put(Point { x: 0, y: rng.below(400), z: 0 }, Block { kind: 155, state: 7 })

  // Half of a door is left out in any case, but a collision is the first reason.
  block = each(Block { kind: 1 }, Block { kind: 64 })
  tall = Scene {
    building: Grid.new(Extent { width: 1, height: 1, depth: 1 }, [block.kind, block.state]),
    map,
    steps: [],
    at: Point { x: 0, y: rng.below(400), z: 0 },
    over: Set.of([155]),
    sizes: samples.any_sizes(seed),
  }

  collision = Entry { reason: :collision(map.block(tall.at)), at: tall.at, block }
  expect tall.pasted() == (map, [collision])
}

test "a small building in a wide map matches the plain version" (seed: u64) {
  Scene {
    ..scene(seed),
    building: village(Extent { width: 3, height: 2, depth: 2 }, seed),
    mask: none,
    map: village(Extent { width: 20, height: 3, depth: 9 }, seed),
  }.expect_plain_result()
}

test "nothing is saved if an input changes during the paste" {
  before = scene(1)
  masked = Scene { ..before, mask: before.building }
  inputs = masked.inputs()
  samples.change_each_way(each("building", "mask", "map"))
  expect masked.save(inputs) fails io.Error { reason: :changed, .. }
  expect io.list_names(".") == ["building", "map", "mask"]
}

test "a block that has become a protected one since the plan isn't removed" {
  column = Extent { width: 1, height: 3, depth: 1 }
  inputs = Inputs {
    building: samples.on_disk("building", Grid.new(Extent { ..column, height: 1 }, [1, 0])),
    mask: none,
    map: samples.on_disk("map", pillar_grid(column)),
  }

  request = Request {
    orientation: Orientation {},
    at: Point { x: 0, y: 0, z: 0 },
    over: Set.of([155]),
  }

  job = Paste.new(inputs, request, demo_table(), Sizes {})
  expect draft.save("new", inputs.map.size(), out => {
    plan = planning.plan(job, run_survey(job, write_stretches.stretches_below(job), out))
    _ = tasks.sleep(1s)
    io.open_to_write("map").write_at(grid.layer_offset(column, 2), [1])
    var writer = Writer.new(job)
    for stretch in write_stretches.later_stretches(job, plan) {
      writer.write_stretch(job, plan, stretch, out)
    }
  }) fails io.Error { reason: :changed, .. }
}

test "cores that work at once save the same map, or fail and leave the old file" {
  set_time_limit(120s)
  busy = Scene { ..scene(each(2, 5)), sizes: samples.any_sizes(3) }
  expected = busy.pasted()
  inputs = busy.inputs()
  io.save("new", "old")
  var listed: Listing? = none
  simulate(() => {
    listed = busy.save(inputs) catch _ { none }
  })

  Disk.restart(Sim.below(9))
  if listed is none and io.read("new") == "old".bytes { return }
  expect grid_file.open("new").read_all() == expected.0
  if listed is some(all) { expect samples.entries(all) == expected.1 }
}

// A door is pasted over the top of a pillar, whose foot has been copied by then. So this has each
// kind of job, in so few calls that a fault can be tried at each of them.
test "whichever call fails, a paste on several cores saves the right map or leaves the old file" {
  set_time_limit(120s)
  table = directions.parse("kind 64 door\n0 joins:up\n8 joins:down\nkind 155 pillar like door")
  column = Extent { width: 1, height: 2, depth: 1 }
  tall = Extent { ..column, height: 4 }
  inputs = Inputs {
    building: samples.on_disk("building", Grid.new(column, [64, 0, 64, 8])),
    mask: none,
    map: samples.on_disk("map", Grid.new(tall, [155, 16, 155, 24, 0, 0, 1, 2])),
  }

  request = Request {
    orientation: Orientation {},
    at: Point { x: 0, y: 1, z: 0 },
    over: Set.of([155]),
  }

  expected = Grid.new(tall, [0, 0, 64, 0, 64, 8, 1, 2])
  faults.try_each_fault(expected, [1, 0], () => draft.save("new", inputs.map.size(), out => {
    paste(inputs, out, request, table, Sizes { batch_cells: 1 })
  }))
}
