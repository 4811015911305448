import system { Disk, FakeDisk, Fs }
import unix { FileControl, FileInfo }
import ../listing { Entry }
import ../model
import ../samples { demo_table }
import ../sketch
import ./sites { Site, any_site }

with Fs, Disk, FileInfo, FileControl = FakeDisk.new()

fn staying(site: Site) -> List<Entry> {
  chosen = site.selection()
  find_staying(chosen, survey.scan(chosen)).map(note => Entry {
    reason: note.reason,
    at: chosen.frame.extent.point(note.cell).plus(chosen.frame.at),
    block: note.block,
  })
}

test "the blocks that stay are those of the plain version" (seed: u64) {
  site = any_site(seed)
  expect staying(site) == model.staying(site)
}

// The map is one column, and the box is its second and third cells, of which only one is wanted.
fn reasons_in_column(column: Str) -> List<Reason> {
  staying(Site {
    map: sketch.parse(column.replace(" ", "\n\n"), demo_table()),
    low: Point { x: 0, y: 1, z: 0 },
    high: Point { x: 0, y: 2, z: 0 },
    mask: sketch.parse("stone\n\n.", demo_table()),
  }).map(entry => entry.reason)
}

test "a cell that the mask passes over still decides its object's reason" {
  expect reasons_in_column(". pillar:0 pillar:2 .") == [:partner]
  expect reasons_in_column(". pillar:0 pillar:1 pillar:2") == [:edge]
  expect reasons_in_column(". pillar:1 pillar:1 pillar:2") == [:edge]
  expect reasons_in_column(". pillar:0 pillar:1 {each(".", "pillar:0", "pillar:7", "door:8", "")}")
    == [:broken]
}
