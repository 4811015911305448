// turner: turns and mirrors block-game buildings, and pastes them into maps.
import cli
import io
import system
import ./directions { Directions }
import ./files
import ./geometry { Orientation, Step }
import ./listing { Entry }
import ./sketch
import ./turning

// Turns and mirrors block-game buildings, and pastes them into maps.
data Options {
  table: cli.File,  // how each kind of block records its direction
  command: Command,
}

type Command =
  | turn(building: cli.File, Turn)  // turn and mirror a building
  | pack(text: cli.File, Pack)      // make a grid file from its text form
  | show(grid: cli.File)            // print a grid file as text

data Turn {
  steps: List<Step>,  // a step to take; repeat it for a chain
  out: cli.File,      // where to write the turned building
}

data Pack {
  out: cli.File,  // where to write the grid
}

Options is cli.Cli { table as "-d --table FILE", command as "COMMAND" }
Turn is cli.Cli { steps as "-t --turn", out as "-o --out FILE" }
Pack is cli.Cli { out as "-o --out FILE" }

fn print_entries(entries: [Entry], table: Directions) {
  io.with_stdout(add => for entry in entries { add(entry.line(table)) })
}

fn run_turn(file: cli.File, options: Turn, table: Directions, table_file: cli.File) {
  var building = files.read_grid(file)
  orientation = Orientation.of(options.steps)
  turning.turn(edit building, orientation, table)
  files.save_grid(options.out, building, [file, table_file])
  print_entries(turning.flawed_blocks(building, orientation, table), table)
}

fn run(options: Options) {
  table = files.read_table(options.table)
  match options.command {
    :turn(building, turn) => run_turn(building, turn, table, options.table)
    :pack(text, pack) =>
      files.save_grid(pack.out, files.read_sketch(text, table), [text, options.table])
    :show(file) => {
      cells = files.read_grid(file)
      io.with_stdout(add => sketch.each_line(cells, table, line => add("{line}\n")))
    }
  }
}

fn main() -> u8 {
  run(cli.read<Options>("turner")) catch failure {
    return match failure {
      files.BadInput(e) => io.report(1, "turner: {system.unquoted_line(e.message)}")
      cli.Error(e) => cli.report(e)
      io.Error(e) => io.report(3, "turner: {e}")
    }
  }

  0
}
