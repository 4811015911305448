// Reads and writes the files that the command line names.
import cli
import file_trees
import io
import ./directions { Directions }
import ./draft { Draft }
import ./geometry { Extent }
import ./grid { Grid }
import ./grid_file { GridFile }
import ./listing { Listing }
import ./sketch

// An input was read, and what it holds can't be used.
pub data BadInput { message: Text }

// Something failed once the output had been replaced, or may have been. `news` follows its name.
pub data Unfinished { out: Text, news: Text, cause: io.Error }

fn read_text(file: cli.File) -> Text {
  // Whoever splits it at LF or CR LF gets the lines that its writer saw.
  claim if succeeds {
    every at, byte in result.bytes { byte != '\r' or result.bytes.get(at + 1) == '\n' }
  }

  text = io.read_text(file.path()) catch io.Error { reason: :not_utf8, .. } {
    fail BadInput { message: "{file.text()}: it isn't UTF-8 text" }
  }

  at = find_bare_cr(text) else return text
  line = 1 + text.bytes[..at].count(byte => byte == '\n')
  problem = "a CR has no LF after it, and a line ends with LF or CR LF"
  fail BadInput { message: "{file.text()}: line {line}: {problem}" }
}

fn find_bare_cr(bytes: [u8]) -> Size? {
  claim if result is none {
    every at, byte in bytes { byte != '\r' or bytes.get(at + 1) == '\n' }
  }

  var from: Size = 0
  while bytes[from..].find('\r') is some(offset) {
    if bytes.get(from + offset + 1) != '\n' { return from + offset }
    from += offset + 1
  }

  none
}

pub fn read_table(file: cli.File) -> Directions {
  text = read_text(file)
  directions.parse(text) catch e { fail BadInput { message: "{file.text()}: {e}" } }
}

pub fn read_sketch(file: cli.File, table: Directions) -> Grid {
  text = read_text(file)
  sketch.parse(text, table) catch e { fail BadInput { message: "{file.text()}: {e}" } }
}

pub fn open_grid(file: cli.File) -> GridFile {
  grid_file.open(file.path()) catch grid.Damage(damage) {
    fail BadInput { message: "{file.text()}: {damage.message}" }
  }
}

pub fn read_grid(file: cli.File) -> Grid { open_grid(file).read_all() }

// `extent` is that of the building or the box, and `name` says which.
pub fn open_mask(file: cli.File, name: Str, extent: Extent) -> GridFile {
  mask = open_grid(file)
  if mask.extent != extent {
    fail BadInput { message: "{file.text()}: it's {mask.extent}, but the {name} is {extent}" }
  }

  mask
}

// Replaces `out` in one step, and never if it's one of the inputs.
fn save<R: Owned>(
  out: cli.File,
  size: Size,
  inputs: [cli.File],
  fill: fn(Draft) -> R fails io.Error,
) -> R {
  claim before draft.save(path) {
    path == out.path()
      and every input in inputs { io.is_same_file(input.path(), out.path()) returned false }
  }

  for input in inputs {
    if io.is_same_file(input.path(), out.path()) {
      fail cli.invalid("turner", "--out is one of the inputs")
    }

    // A save removes the drafts that killed ones left.
    if leads_to_draft(input) {
      fail cli.invalid("turner", "an input is named like an unfinished save, so rename it first")
    }
  }

  draft.save(out.path(), size, fill) catch draft.LateFailure(late) {
    news: Str = if late.is_surely_saved {
      "was saved, but a power cut may undo that"
    } else {
      "may have been saved"
    }

    fail Unfinished { out: out.text(), news, cause: late.cause }
  }
}

// Saves, and then prints the list that `fill` returned.
pub fn save_and_list(
  out: cli.File,
  size: Size,
  inputs: [cli.File],
  table: Directions,
  fill: fn(Draft) -> Listing fails io.Error,
) {
  listed = save(out, size, inputs, fill) catch Unfinished(late) {
    fail Unfinished { ..late, news: "{late.news}, and the list is incomplete" }
  }

  io.with_stdout(add => listed.write(table, add)) catch cause {
    fail Unfinished { out: out.text(), news: "was saved, but the list is incomplete", cause }
  }
}

// Goes by the file's own name, whatever links lead to it. A pipe has no name to lose.
fn leads_to_draft(input: cli.File) -> Bool {
  path = io.real_path(input.path()) catch io.Error { reason: :missing, .. } { return false }
  file_trees.is_unfinished((path.cut_last('/').1 else path[..]).bytes)
}

pub fn save_grid(out: cli.File, cells: Grid, inputs: [cli.File]) {
  save(out, grid.header_size + cells.bytes.size, inputs, new => {
    new.write(0, grid.encode_header(cells.extent))
    new.write(grid.header_size, cells.bytes)
  })
}
