// turner: turns and mirrors block-game buildings, and pastes them into maps.
import cli
import io
import system
import ./files
import ./sketch

// Turns and mirrors block-game buildings, and pastes them into maps.
data Options {
  table: cli.File,  // how each kind of block records its direction
  command: Command,
}

type Command =
  | pack(text: cli.File, Pack)  // make a grid file from its text form
  | show(grid: cli.File)        // print a grid file as text

data Pack {
  out: cli.File,  // where to write the grid
}

Options is cli.Cli { table as "-d --table FILE", command as "COMMAND" }
Pack is cli.Cli { out as "-o --out FILE" }

fn run(options: Options) {
  table = files.read_table(options.table)
  match options.command {
    :pack(text, pack) =>
      files.save_grid(pack.out, files.read_sketch(text, table), [text, options.table])
    :show(file) => {
      cells = files.read_grid(file)
      io.with_stdout(add => sketch.each_line(cells, table, line => add("{line}\n")))
    }
  }
}

fn main() -> u8 {
  run(cli.read<Options>("turner")) catch failure {
    return match failure {
      files.BadInput(e) => io.report(1, "turner: {system.unquoted_line(e.message)}")
      cli.Error(e) => cli.report(e)
      io.Error(e) => io.report(3, "turner: {e}")
    }
  }

  0
}
