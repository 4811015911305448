import ./samples { demo_table }
import ./sketch { cell_text }

fn text_of(listed: Listing) -> List<u8> {
  var text = List<u8>()
  listed.write(demo_table(), lines => text.extend(lines))
  text
}

test "a long list has each block as a grid's text would, in its place" {
  extent = Extent { width: 7, height: 1000, depth: 3 }
  at = Point { x: -3, y: -2_147_483_648, z: 2_147_483_647 }
  table = demo_table()
  var notes = List<Note>(), expected = ""
  for cell in 0..jobs_at_once * lines_in_job + 2 {
    block = Block { kind: u8(cell % 256), state: u8(cell / 256 * 15 % 256) }
    other = Block { kind: block.state, state: block.kind }
    notes.push(Note { cell, reason: :collision(other), block })
    place = extent.point(cell).plus(at)
    expected.add("collision {place} {cell_text(block, table)} {cell_text(other, table)}\n")
  }

  lists: List<List<Note>> = [notes[..1], [], notes[1..]]
  expect text_of(Listing { notes: lists, region: Region { at, extent }, map: extent })
    == expected.bytes
}
