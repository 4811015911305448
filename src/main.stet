// turner: turns and mirrors block-game buildings, pastes them into maps, and takes them out.
import cli
import io
import system
import ./directions { Directions }
import ./draft
import ./geometry { Extent, Orientation, Point, Region, Step }
import ./grid
import ./grid_file
import ./input_files { InputFiles }
import ./paste/pasting
import ./paste/setup { Inputs, Request }
import ./paste/stand_in { StandIn }
import ./saving
import ./sketch
import ./take/selection { Selection }
import ./take/taking
import ./take/writing { Action }
import ./turning

// Nothing is written but through the one save that refuses the inputs.
claim never uses files except [files.read, draft.save, draft.Draft.overwrite]
claim never uses draft.save except [saving.save]

// No input is opened without being recorded for that save.
claim never uses grid_file.open except [InputFiles.open_grid, InputFiles.open_mask]
claim never uses io.read_text except [InputFiles.read_table, InputFiles.read_sketch]

// Turns and mirrors block-game buildings, pastes them into maps, and takes them out.
data Options {
  table: cli.File,  // how each kind of block records its direction
  command: Command,
}

type Command =
  | paste(building: cli.File, map: cli.File, PasteArgs)  // turn a building and paste it into a map
  | turn(building: cli.File, TurnArgs)                   // turn and mirror a building
  | copy(map: cli.File, TakeArgs)                        // copy a box of a map as a building
  | erase(map: cli.File, TakeArgs)                       // make air of the blocks that copy takes
  | pack(text: cli.File, PackArgs)                       // make a grid file from its text form
  | show(grid: cli.File)                                 // print a grid file as text

data PasteArgs {
  steps: List<Step>,  // a step to take; repeat it for a chain
  at: Corner,         // where the turned building's lowest north-west cell goes
  over: List<Text>,   // a kind of block in the map that may be overwritten, or all
  mask: cli.File?,    // paste just the cells where this grid isn't air
  stand_in: Text?,    // a block to use in place of each that has no mirrored form
  out: cli.File,      // where to write the new map
}

data TurnArgs {
  steps: List<Step>,  // a step to take; repeat it for a chain
  out: cli.File,      // where to write the turned building
}

data TakeArgs {
  from: BoxCorner,   // a corner of the box
  to: BoxCorner,     // the opposite corner, which is in the box too
  skip: List<Text>,  // a kind of block to pass over, or all
  mask: cli.File?,   // pass over the box's cells where this grid is air
  out: cli.File,     // where to write the new grid
}

data PackArgs {
  out: cli.File,  // where to write the grid
}

Options is cli.Cli { table as "-d --table FILE", command as "COMMAND" }

PasteArgs is cli.Cli {
  steps as "-t --turn",
  at as "--at X,Y,Z",
  over as "--over KIND",
  stand_in as "--stand-in BLOCK",
  out as "-o --out FILE"
}

TurnArgs is cli.Cli { steps as "-t --turn", out as "-o --out FILE" }

TakeArgs is cli.Cli {
  from as "--from X,Y,Z", to as "--to X,Y,Z", skip as "--skip KIND", out as "-o --out FILE"
}

PackArgs is cli.Cli { out as "-o --out FILE" }

data Corner { x: i32, y: i32, z: i32 }

Corner is Shown {
  fn text(self) -> Text { "{@x},{@y},{@z}" }
}

Corner is FromText {
  misfit = "has to be X,Y,Z, three integers that fit in 32 bits"

  fn read(text: Str) -> Corner? {
    [some(x), some(y), some(z)] =
      text.split(',').map(part => i32.of(try part.to_int())) else return none
    Corner { x, y, z }
  }
}

// Any three integers. `point` is none if one of them is too far out for an Int.
data BoxCorner { given: Text, point: Point? }

BoxCorner is Shown {
  fn text(self) -> Text { @given }
}

BoxCorner is FromText {
  misfit = "has to be X,Y,Z, three integers"

  fn read(text: Str) -> BoxCorner? {
    var numbers = List<Int?>()
    for part in text.split(',') {
      numbers.push(some(part.parse_int()) catch e {
        if e is :malformed { return none } else { none }
      })
    }

    match numbers {
      [some(x), some(y), some(z)] => BoxCorner { given: text, point: Point { x, y, z } }
      [_, _, _] => BoxCorner { given: text, point: none }
      else => none
    }
  }
}

fn BoxCorner.inside(self, option: Literal, map: Extent) -> Point {
  if @point is some(point) and map.has(point) { return point }
  problem = system.unquoted_line("{@given} is outside the map, which is {map}")
  fail cli.invalid("turner", "{option}: {problem}")
}

fn find_kinds(option: Literal, words: [Text], table: Directions) -> Set<u8> {
  var kinds = Set<u8>()
  for word in words {
    if word == "all" {
      for kind in 0..256 { kinds.add(u8(kind)) }
    } else {
      kinds.add(
        table.find(word) else fail cli.invalid("turner", "{option}: no kind is named {word}")
      )
    }
  }

  kinds
}

fn find_stand_in(word: Str, table: Directions) -> StandIn {
  stand_in.parse(word, table) catch unusable {
    fail cli.invalid("turner", "--stand-in: {word} {system.unquoted_line(unusable.message)}")
  }
}

fn run_paste(
  building_file: cli.File,
  map_file: cli.File,
  options: PasteArgs,
  table: Directions,
  edit inputs: InputFiles,
) {
  request = Request {
    orientation: Orientation.of(options.steps),
    at: Point { x: options.at.x, y: options.at.y, z: options.at.z },
    over: find_kinds("--over", options.over, table),
    stand_in: options.stand_in.map(word => find_stand_in(word, table)),
  }

  building = inputs.open_grid(building_file)
  mask = options.mask.map(file => inputs.open_mask(file, "building", building.extent))
  grids = Inputs { building, mask, map: inputs.open_grid(map_file) }
  saving.save_and_list(options.out, grids.map.size(), inputs, table, out => {
    pasting.paste(grids, out, request, table)
  })
}

fn run_turn(file: cli.File, options: TurnArgs, table: Directions, edit inputs: InputFiles) {
  building = inputs.open_grid(file)
  saving.save_and_list(options.out, building.size(), inputs, table, out => {
    turning.write_turned(building, out, Orientation.of(options.steps), table)
  })
}

fn run_take(
  action: Action,
  map_file: cli.File,
  options: TakeArgs,
  table: Directions,
  edit inputs: InputFiles,
) {
  skip = find_kinds("--skip", options.skip, table)
  map = inputs.open_grid(map_file)
  box = Region.between(
    options.from.inside("--from", map.extent),
    options.to.inside("--to", map.extent),
  )
  mask = options.mask.map(file => inputs.open_mask(file, "box", box.extent))
  chosen = Selection.new(map, box, mask, skip, table)
  saving.save_and_list(options.out, grid.file_size(action.extent(chosen)), inputs, table, out => {
    taking.write(chosen, action, out)
  })
}

fn run(options: Options) {
  var inputs = InputFiles.new()
  table = inputs.read_table(options.table)
  match options.command {
    :paste(building, map, paste) => run_paste(building, map, paste, table, edit inputs)
    :turn(building, turn) => run_turn(building, turn, table, edit inputs)
    :copy(map, box) => run_take(:copy, map, box, table, edit inputs)
    :erase(map, box) => run_take(:erase, map, box, table, edit inputs)
    :pack(text, pack) => {
      cells = inputs.read_sketch(text, table)
      saving.save_grid(pack.out, cells, inputs)
    }
    :show(file) => {
      cells = inputs.open_grid(file).read_all()
      io.with_stdout(add => sketch.each_line(cells, table, line => add("{line}\n")))
    }
  }
}

fn main() -> u8 {
  run(cli.read<Options>("turner", reject_repeats: true)) catch failure {
    return match failure {
      input_files.BadInput(e) => io.report(1, "turner: {system.unquoted_line(e.message)}")
      saving.Unfinished(e) => io.report(3, "turner: {e}")
      cli.Error(e) => cli.report(e)
      io.Error(e) => io.report(3, "turner: {e}")
    }
  }

  0
}
