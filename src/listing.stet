// The list of blocks that need the modder's attention.
import ./directions { Directions }
import ./geometry { Point }
import ./grid { Block }
import ./sketch
import ./traits { Flaw }

pub type Reason = flawed(Flaw)

pub data Entry { reason: Reason, at: Point, block: Block }

pub fn Entry.line(self, table: Directions) -> Text {
  word = match @reason {
    :flawed(:no_mirror) => "no-mirror"
    :flawed(:unknown_code) => "unknown-code"
  }

  "{word} {@at} {sketch.cell_text(@block, table)}\n"
}
