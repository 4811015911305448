// Reads and writes the files that the command line names.
import cli
import io
import ./directions { Directions }
import ./draft
import ./grid { Grid }
import ./sketch

// An input was read, and what it holds can't be used.
pub data BadInput { message: Text }

pub fn read_table(file: cli.File) -> Directions {
  text = io.read_text(file.path())
  directions.parse(text) catch e { fail BadInput { message: "{file.text()}: {e}" } }
}

pub fn read_sketch(file: cli.File, table: Directions) -> Grid {
  text = io.read_text(file.path())
  sketch.parse(text, table) catch e { fail BadInput { message: "{file.text()}: {e}" } }
}

pub fn read_grid(file: cli.File) -> Grid {
  opened = io.open(file.path())
  opened.fail_if_changed(() => decode_grid(opened)) catch grid.Damage(damage) {
    fail BadInput { message: "{file.text()}: {damage.message}" }
  }
}

pub fn read_mask(file: cli.File, building: Grid) -> Grid {
  mask = read_grid(file)
  if mask.extent != building.extent {
    fail BadInput {
      message: "{file.text()}: it's {mask.extent}, but the building is {building.extent}",
    }
  }

  mask
}

// Memory is allocated by the file's real size, and never by what its header says.
fn decode_grid(file: io.File) -> Grid {
  header = file.read_exact(0, grid.header_size) else fail grid.Damage.not_a_grid
  extent = grid.decode_header(header)
  bytes = file.read_exact(header.size, file.size() - header.size) else fail file.error(:changed)
  Grid.new(extent, bytes)
}

// Replaces `out` in one step, and never if it's one of the inputs.
pub fn save_grid(out: cli.File, cells: Grid, inputs: [cli.File]) {
  for input in inputs {
    if io.is_same_file(input.path(), out.path()) {
      fail cli.invalid("turner", "--out is one of the inputs")
    }
  }

  draft.save(out.path(), grid.header_size + cells.bytes.size, new => {
    new.write(0, cells.header())
    new.write(grid.header_size, cells.bytes)
  })
}
