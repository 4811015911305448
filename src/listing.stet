// The list of blocks that need the modder's attention.
import ./directions { Directions }
import ./geometry { Point }
import ./grid { Block }
import ./sketch { cell_text }
import ./traits { Flaw }

pub type Reason =
  | flawed(Flaw)
  | collision(Block)  // The map's block may not be overwritten.
  | outside  // The map ends before this cell.
  | broken  // The building has only a part of this object.
  | partner  // Another cell of this object was left out.
  | removed  // This was in the map, in an object that the building overwrote some or all of.

pub data Entry { reason: Reason, at: Point, block: Block }

pub fn Entry.line(self, table: Directions) -> Text {
  word = match @reason {
    :flawed(:no_mirror) => "no-mirror"
    :flawed(:unknown_code) => "unknown-code"
    :collision(_) => "collision"
    :outside => "outside"
    :broken => "broken"
    :partner => "partner"
    :removed => "removed"
  }

  var line = "{word} {@at} {cell_text(@block, table)}"
  if @reason is :collision(in_the_way) { line.add(" {cell_text(in_the_way, table)}") }
  line.push('\n')
  line
}
