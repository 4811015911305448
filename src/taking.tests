import io
import system { Disk, FakeDisk, Fs }
import unix { FileControl, FileInfo }
import ./grid { Grid }
import ./grid_file
import ./listing { Entry }
import ./model { Model }
import ./samples
import ./sites { Site, any_site }

with Fs, Disk, FileInfo, FileControl = FakeDisk.new()

fn save(chosen: Selection) -> Listing {
  draft.save("new", grid.file_size(chosen.box.extent), out => write(chosen, out))
}

fn outcome(site: Site) -> (Grid, List<Entry>) {
  listed = save(site.selection())
  (grid_file.open("new").read_all(), samples.entries(listed))
}

test "a copy matches the plain version" (seed: u64) {
  site = any_site(seed)
  expect outcome(site) == (model.copied(site), model.staying(site))
}

test "each wanted block is either copied or listed, and no other is" (seed: u64) {
  site = any_site(seed)
  (building, entries) = outcome(site)
  listed = Set.of(entries.map(entry => entry.at))
  expect listed.size == entries.size
  for point in samples.points(site.map.extent) {
    is_copied = site.is_in_box(point) and building.block(site.in_box(point)) != grid.air
    expect site.wants(point) == (is_copied or listed.has(point))
    expect not (is_copied and listed.has(point))
  }
}

test "a copy never has a part of an object" (seed: u64) {
  building = Model.of(outcome(any_site(seed)).0)
  for point, _ in building.cells { expect building.is_whole(point) }
}

test "nothing is saved if the map or the mask changes meanwhile" {
  site = any_site(1)
  chosen = Site { ..site, mask: model.copied(site) }.selection()
  samples.change_each_way(each("map", "mask"))
  expect save(chosen) fails io.Error { reason: :changed, .. }
  expect io.list_names(".") == ["map", "mask"]
}
