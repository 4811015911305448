// Reads the files that the command line names. The call that opens a file also records it, so a
// save knows every input, and no command has to list its own.
import cli
import io
import ./directions { Directions }
import ./geometry { Extent }
import ./grid { Grid }
import ./grid_file { GridFile }
import ./sketch

// An input was read, and what it holds can't be used.
pub data BadInput { message: Text }

pub type InputFiles {
  operands: List<cli.File> = [],
  tables: List<cli.File> = [],
  masks: List<cli.File> = [],
}

pub fn InputFiles.new() -> InputFiles { InputFiles {} }

// If a save objects to several, its message is for the first in this order.
pub fn InputFiles.all(self) -> List<cli.File> { @operands + @tables + @masks }

pub fn InputFiles.read_table(edit self, file: cli.File) -> Directions {
  @tables.push(file)
  text = read_text(file)
  directions.parse(text) catch e { fail BadInput { message: "{file.text()}: {e}" } }
}

pub fn InputFiles.read_sketch(edit self, file: cli.File, table: Directions) -> Grid {
  @operands.push(file)
  text = read_text(file)
  sketch.parse(text, table) catch e { fail BadInput { message: "{file.text()}: {e}" } }
}

pub fn InputFiles.open_grid(edit self, file: cli.File) -> GridFile {
  @operands.push(file)
  open(file)
}

// `extent` is that of the building or the box, and `name` says which.
pub fn InputFiles.open_mask(edit self, file: cli.File, name: Str, extent: Extent) -> GridFile {
  @masks.push(file)
  mask = open(file)
  if mask.extent != extent {
    fail BadInput { message: "{file.text()}: it's {mask.extent}, but the {name} is {extent}" }
  }

  mask
}

fn open(file: cli.File) -> GridFile {
  grid_file.open(file.path()) catch grid.Damage(damage) {
    fail BadInput { message: "{file.text()}: {damage.message}" }
  }
}

fn read_text(file: cli.File) -> Text {
  // Whoever splits it at LF or CR LF gets the lines that its writer saw.
  claim if succeeds {
    every at, byte in result.bytes { byte != '\r' or result.bytes.get(at + 1) == '\n' }
  }

  text = io.read_text(file.path()) catch io.Error { reason: :not_utf8, .. } {
    fail BadInput { message: "{file.text()}: it isn't UTF-8 text" }
  }

  at = find_bare_cr(text) else return text
  line = 1 + text.bytes[..at].count(byte => byte == '\n')
  problem = "a CR has no LF after it, and a line ends with LF or CR LF"
  fail BadInput { message: "{file.text()}: line {line}: {problem}" }
}

fn find_bare_cr(bytes: [u8]) -> Size? {
  claim if result is none {
    every at, byte in bytes { byte != '\r' or bytes.get(at + 1) == '\n' }
  }

  var from: Size = 0
  while bytes[from..].find('\r') is some(offset) {
    if bytes.get(from + offset + 1) != '\n' { return from + offset }
    from += offset + 1
  }

  none
}
