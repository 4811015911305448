import system { Disk, FakeDisk, Fs }
import tasks
import unix { FileControl, FileInfo }
import ./samples

with Fs, Disk, FileInfo, FileControl = FakeDisk.new()

fn sample() -> Grid { samples.jumble(Extent { width: 3, height: 2, depth: 2 }, 7) }

test "a grid that has changed since it was opened isn't read" {
  opened = samples.on_disk("grid", sample())
  samples.change_each_way("grid")
  expect opened.read_all() fails io.Error { reason: :changed, .. }
}

test "another reader doesn't count as a change" {
  opened = samples.on_disk("grid", sample())
  _ = tasks.sleep(48h)
  _ = io.read("grid")
  expect opened.read_all() == sample()
}
