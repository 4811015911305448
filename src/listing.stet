// The list of blocks that need the modder's attention.
import ./directions { Directions }
import ./geometry { Extent, Point, Region }
import ./grid { Block }
import ./jobs
import ./traits { Flaw }

pub type Reason =
  | flawed(Flaw)
  | replaced(Block)  // This has no mirrored form, and the stand-in is in its place.
  | collision(Block)  // The map's block may not be overwritten.
  | outside  // The map ends before this cell.
  | edge  // This object has a cell outside the box.
  | broken  // This object has a join that nothing answers.
  | partner  // Another cell of this object was left out.
  | removed  // This was in the map, in an object that the building overwrote some or all of.

pub data Entry { reason: Reason, at: Point, block: Block }

// An entry as it waits to be printed, in a third of the memory. `cell` is an index in the map for a
// block that was removed, and otherwise in the Listing's `region`.
pub data Note { cell: Size, reason: Reason, block: Block }

pub fn Note.leaves_out(self, cell: Int) -> Bool { @cell == cell and @reason is not :removed }

// One of these says why this cell was left out.
pub spec fn explain(notes: [Note], cell: Int) -> Bool {
  any note in notes { note.cell == cell and note.reason is not :removed }
}

// One of these says that this cell of the building has the stand-in.
pub spec fn list_replaced(notes: [Note], cell: Int) -> Bool {
  any note in notes { note.cell == cell and note.reason is :replaced(_) }
}

pub spec fn any_list_replaced(lists: [List<Note>], cell: Int) -> Bool {
  any notes in lists { list_replaced(notes, cell) }
}

pub spec fn mention(notes: [Note], cell: Int) -> Bool {
  any note in notes { note.cell == cell }
}

pub spec fn are_in_order(notes: [Note]) -> Bool {
  every j in 0..notes.size {
    every i in 0..j { notes[i].cell <= notes[j].cell }
  }
}

// `notes` is in order, in lists of any size. `region` is the cells that they number, and where
// those are in the map: the turned building, or the frame around a box.
pub data Listing { notes: List<List<Note>>, region: Region, map: Extent }

pub fn Listing.entry(self, note: Note) -> Entry {
  at = if note.reason is :removed {
    @map.point(note.cell)
  } else {
    @region.extent.point(note.cell).plus(@region.at)
  }

  Entry { reason: note.reason, at, block: note.block }
}

// What it takes to write a block of each kind, looked up once and not for each line.
type Names { names: List<Text>, has_codes: List<Bool> }

fn Names.add(self, block: Block, edit text: Text) {
  text.add(@names[block.kind])
  if block.state != 0 or @has_codes[block.kind] { text.add(":{block.state}") }
}

fn Entry.add_line(self, names: Names, edit text: Text) {
  word: Str = match @reason {
    :flawed(:no_mirror) => "no-mirror"
    :flawed(:unknown_code) => "unknown-code"
    :replaced(_) => "replaced"
    :collision(_) => "collision"
    :outside => "outside"
    :edge => "edge"
    :broken => "broken"
    :partner => "partner"
    :removed => "removed"
  }

  text.add("{word} {@at.x},{@at.y},{@at.z} ")
  names.add(@block, edit text)
  if @reason is :collision(other) | :replaced(other) {
    text.push(' ')
    names.add(other, edit text)
  }

  text.push('\n')
}

const lines_in_job = 2048
const jobs_at_once = 16

// Passes on the list's text, many lines at a time.
pub fn Listing.write<E>(self, table: Directions, add: fn([u8]) fails E) {
  names = Names {
    names: List.filled_by(256, kind => table.name(u8(kind))),
    has_codes: List.filled_by(256, kind => table.has_codes(u8(kind))),
  }

  for chunks in @notes.flat_map(notes => notes.chunks(lines_in_job).list()).chunks(jobs_at_once) {
    texts = jobs.map(
      chunks.size,
      () => (),
      (edit _, job) => {
        var text = ""
        for note in chunks[job] { @entry(note).add_line(names, edit text) }
        text
      },
    )

    for text in texts { add(text) }
  }
}
