// The list of blocks that need the modder's attention.
import ./directions { Directions }
import ./geometry { Extent, Point }
import ./grid { Block }
import ./sketch { cell_text }
import ./traits { Flaw }

pub type Reason =
  | flawed(Flaw)
  | collision(Block)  // The map's block may not be overwritten.
  | outside  // The map ends before this cell.
  | broken  // The building has only a part of this object.
  | partner  // Another cell of this object was left out.
  | removed  // This was in the map, in an object that the building overwrote some or all of.

pub data Entry { reason: Reason, at: Point, block: Block }

// An entry as it waits to be printed, in a third of the memory. `cell` is an index in the map for a
// block that was removed, and otherwise in the turned building.
pub data Note { cell: Size, reason: Reason, block: Block }

// `notes` is in order, in lists of any size. `at` is where the building is in the map.
pub data Listing {
  notes: List<List<Note>>,
  building: Extent,
  map: Extent,
  at: Point = Point { x: 0, y: 0, z: 0 },
}

pub fn Listing.entry(self, note: Note) -> Entry {
  at = if note.reason is :removed {
    @map.point(note.cell)
  } else {
    @building.point(note.cell).plus(@at)
  }

  Entry { reason: note.reason, at, block: note.block }
}

pub fn Listing.entries(self) -> List<Entry> {
  @notes.flat_map(notes => notes.map(note => @entry(note)))
}

pub fn Entry.line(self, table: Directions) -> Text {
  word = match @reason {
    :flawed(:no_mirror) => "no-mirror"
    :flawed(:unknown_code) => "unknown-code"
    :collision(_) => "collision"
    :outside => "outside"
    :broken => "broken"
    :partner => "partner"
    :removed => "removed"
  }

  var line = "{word} {@at} {cell_text(@block, table)}"
  if @reason is :collision(in_the_way) { line.add(" {cell_text(in_the_way, table)}") }
  line.push('\n')
  line
}
