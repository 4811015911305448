// These tests run the real main on a simulated machine.
import file_details
import random
import server/scenarios {
  CommandResult, check_all_or_nothing, check_concurrent, read_file_bytes, run_command, write_file,
}
import system { Disk, Stdout }
import unix
import ./samples

fn turner(arguments: Str) -> CommandResult { run_command("{arguments} --table table") }

fn pack(name: Str, text: Str) {
  write_file("{name}.txt", text)
  expect turner("pack {name}.txt -o {name}") == CommandResult {}
}

fn with_tool(scene: fn()) {
  scenarios.run(main, autostart: false, files: [("table", samples.table_text)], scene)
}

fn refused(exit_code: Int, message: Str) -> CommandResult {
  CommandResult { exit_code, stderr: "turner: {message}\n" }
}

test "pack and show" with scenarios {
  with_tool(() => {
    pack("hut", "stairs:3 .")
    expect read_file_bytes("hut")
      == ['B', 'L', 'K', '1', 2, 0, 0, 0, 1, 0, 0, 0, 1, 0, 0, 0, 53, 0, 3, 0]
    expect turner("show hut") == CommandResult { stdout: "# y = 0\nstairs:3 .\n" }
  })
}

fn shown(name: Str) -> Text { turner("show {name}").stdout }

test "turn moves blocks and rewrites their codes" with scenarios {
  with_tool(() => {
    pack("hut", "stairs:3 rail:6 stone:200\nlog:17 . sign:0")
    expect turner("turn hut -t right -o new") == CommandResult {}
    expect shown("new") == "# y = 0\nlog:18 stairs:0\n. rail:7\nsign:4 stone:200\n"
  })
}

test "turn keeps and lists the codes that it can't rewrite" with scenarios {
  with_tool(() => {
    pack("hut", "spiral_tile:1 stairs:0 stairs:9")
    expect turner("turn hut -t mirror-x -o new")
      == CommandResult { stdout: "unknown-code 0,0,0 stairs:9\nno-mirror 2,0,0 spiral_tile:1\n" }
    expect shown("new") == "# y = 0\nstairs:9 stairs:1 spiral_tile:1\n"
  })
}

test "paste lists collisions, and blocks that have no mirrored form or miss the map"
    with scenarios {
  with_tool(() => {
    pack("hut", "stairs:0 planks . spiral_tile:0 planks planks")
    pack("map", "weeds weeds grass stone . .")
    expect turner("paste hut map -t mirror-x --at -1,0,0 --over weeds -o new") == CommandResult {
      stdout: "no-mirror 1,0,0 spiral_tile:0\ncollision 3,0,0 planks stone\noutside -1,0,0 planks\n",
    }

    expect shown("new") == "# y = 0\nplanks weeds grass stone stairs:1 .\n"
    expect turner("paste hut map --at 0,0,0 --over all -o new") == CommandResult {}
    expect shown("new") == "# y = 0\nstairs:0 planks grass spiral_tile:0 planks planks\n"
  })
}

test "an object is pasted whole or left out whole" with scenarios {
  with_tool(() => {
    pack("hut", "door:0 door:0 door:0 desk:0 desk:4\n\ndoor:8 door:8 . . .")
    pack("map", ". . . . .\n\n. . . stone .")
    expect turner("paste hut map -t mirror-x --at 0,0,0 -o new").stdout == """
      no-mirror 0,0,0 desk:4
      no-mirror 1,0,0 desk:0
      broken 2,0,0 door:2
      partner 3,0,0 door:2
      collision 3,1,0 door:9 stone

      """
    expect shown("new") == "# y = 0\n. . . . door:2\n\n# y = 1\n. . . stone door:9\n"
  })
}

// Only one half of a piano has a mirrored form.
fn piano_table() -> Text {
  var table = "kind 9 piano"
  for code, side in ["north", "east", "south", "west"] {
    table.add("\n{code} joins:{side}\n{code + 4} left joins:{side}")
  }

  table
}

test "one cell with no mirrored form keeps the rest of its object out" with scenarios {
  with_tool(() => {
    write_file("table", piano_table())
    pack("hut", "piano:1 piano:7")
    pack("map", ". .")
    expect turner("paste hut map -t mirror-x --at 0,0,0 -o new").stdout
      == "no-mirror 0,0,0 piano:7\npartner 1,0,0 piano:3\n"
    expect shown("new") == shown("map")
  })
}

test "overwriting half of the map's door removes all of it" with scenarios {
  with_tool(() => {
    pack("hut", "stone")
    pack("map", "door:0 door:0\n\ndoor:8 door:8")
    expect turner("paste hut map --at 0,0,0 --over door -o new").stdout
      == "removed 0,0,0 door:0\nremoved 0,1,0 door:8\n"
    expect shown("new") == "# y = 0\nstone door:0\n\n# y = 1\n. door:8\n"
  })
}

test "the map's door is left alone if the table lacks one of its codes" with scenarios {
  with_tool(() => {
    pack("hut", "stone")
    pack("map", "door:4\n\ndoor:8")
    (y, half) = each((0, "door:4"), (1, "door:8"))
    outcome = turner("paste hut map --at 0,{y},0 --over door -o new")
    expect shown("new") == shown("map")
    expect outcome == CommandResult { stdout: "collision 0,{y},0 stone {half}\n" }
  })
}

fn pack_wall_and_street() {
  pack("wall", "stone stone stone stone stone stone bed:3 bed:11")
  pack(
    "street",
    """
      door:4 door:4 door:0 stairs:9 pillar:0 door:0 door:1 door:20

      door:8 door:10 door:8 . pillar:1 stairs:9 door:9 door:8

      . . door:4 . pillar:7 . . .
      """,
  )
}

test "unknown blocks and the objects that join them collide, even with --over all" with scenarios {
  with_tool(() => {
    pack_wall_and_street()
    expect turner("paste wall street --at 0,0,0 --over all -o low") == CommandResult {
      stdout: """
        collision 0,0,0 stone door:4
        collision 1,0,0 stone door:4
        removed 2,0,0 door:0
        removed 2,1,0 door:8
        collision 4,0,0 stone pillar:0
        removed 5,0,0 door:0
        partner 6,0,0 bed:3
        collision 7,0,0 bed:11 door:20

        """,
    }

    expect shown("low") == """
      # y = 0
      door:4 door:4 stone stone pillar:0 stone door:1 door:20

      # y = 1
      door:8 door:10 . . pillar:1 stairs:9 door:9 door:8

      # y = 2
      . . door:4 . pillar:7 . . .

      """
  })
}

test "a join protects an object from above or below, and a touch doesn't" with scenarios {
  with_tool(() => {
    pack_wall_and_street()
    expect turner("paste wall street --at 0,1,0 --over door --over pillar -o high")
      == CommandResult {
        stdout: """
          collision 0,1,0 stone door:8
          collision 1,1,0 stone door:10
          removed 2,1,0 door:8
          removed 2,0,0 door:0
          collision 4,1,0 stone pillar:1
          collision 5,1,0 stone stairs:9
          partner 6,1,0 bed:3
          collision 7,1,0 bed:11 door:8

          """,
      }

    expect shown("high") == """
      # y = 0
      door:4 door:4 . stairs:9 pillar:0 door:0 door:1 door:20

      # y = 1
      door:8 door:10 stone stone pillar:1 stairs:9 door:9 door:8

      # y = 2
      . . door:4 . pillar:7 . . .

      """
  })
}

test "a stray half of a door in the map doesn't take the new door with it" with scenarios {
  with_tool(() => {
    pack("hut", "door:0\n\ndoor:8")
    pack("map", ".\n\ndoor:9")
    expect turner("paste hut map --at 0,0,0 --over door -o new").stdout == "removed 0,1,0 door:9\n"
    expect shown("new") == shown("hut")
  })
}

test "a mask turns with the building, can paste air, and never cuts an object" with scenarios {
  with_tool(() => {
    pack("hut", "planks planks . desk:0 desk:4")
    pack("mask", "1 . 1 1 .")
    pack("map", "grass grass grass grass grass")
    expect turner("paste hut map --mask mask -t half --at 0,0,0 --over all -o new")
      == CommandResult { stdout: "partner 1,0,0 desk:2\n" }
    expect shown("new") == "# y = 0\ngrass grass . grass planks\n"
    expect turner("paste hut map --mask mask --at 0,0,0 -o mask").exit_code == 2

    pack("mask", "1\n1\n1\n1\n1")
    expect turner("paste hut map --mask mask -t right --at 0,0,0 -o new")
      == refused(1, "mask: it's 1 x 1 x 5, but the building is 5 x 1 x 1")
  })
}

fn pack_floor_and_field() {
  pack("floor", "spiral_tile:0 stairs:0 stone\nstairs:9 . spiral_tile:17")
  pack("field", "grass grass grass grass grass\n".repeat(3) + "\n" + ". . . . .\n".repeat(3))
}

fn field_under(rows: Str) -> Text {
  "# y = 0\n" + "grass grass grass grass grass\n".repeat(3) + "\n# y = 1\n{rows}\n"
}

test "a stand-in takes the place of each block that has no mirrored form" with scenarios {
  with_tool(() => {
    pack_floor_and_field()
    expect turner("paste floor field -t mirror-x --at 1,1,0 --stand-in planks -o new")
      == CommandResult {
        stdout: """
          replaced 3,1,0 spiral_tile:0 planks
          replaced 1,1,1 spiral_tile:17 planks
          unknown-code 3,1,1 stairs:9

          """,
      }

    expect shown("new") == field_under(". stone stairs:1 planks .\n. planks . . .\n. . . . .")
  })
}

test "a stand-in isn't turned, and takes nothing from the old block's state" with scenarios {
  with_tool(() => {
    pack_floor_and_field()
    expect turner("paste floor field -t right -t mirror-x --at 0,1,0 --stand-in 53:18 -o new")
      == CommandResult {
        stdout: """
          replaced 0,1,0 spiral_tile:0 stairs:18
          unknown-code 1,1,0 stairs:9
          replaced 1,1,2 spiral_tile:17 stairs:18

          """,
      }

    expect shown("new") == field_under("stairs:18 . . . .\nstairs:2 . . . .\nstone stairs:18 . . .")
  })
}

test "nothing is replaced if the chain doesn't end mirrored" with scenarios {
  with_tool(() => {
    pack_floor_and_field()
    expect turner("paste floor field -t mirror-x -t mirror-z --at 0,1,0 --stand-in planks -o new")
      == CommandResult { stdout: "unknown-code 2,1,0 stairs:9\n" }
    expect shown("new")
      == field_under("spiral_tile:19 . . . .\nstone stairs:1 spiral_tile:2 . .\n. . . . .")
  })
}

test "a stand-in that can't be used is refused, whatever the chain" with scenarios {
  with_tool(() => {
    pack_floor_and_field()
    block = each("marble", ".", "air:5", "stairs:9", "door:0")
    steps = each("-t mirror-x", "-t right")
    refusal = turner("paste floor field {steps} --at 1,1,0 --stand-in {block} -o new")
    expect refusal.exit_code == 2 and refusal.stdout == ""
    expect refusal.stderr.contains("--stand-in: ") and refusal.stderr.contains(block)
    expect read_file_bytes("new") is none
  })
}

test "only paste takes a stand-in" with scenarios {
  with_tool(() => {
    pack("hut", "stone")
    box = "hut --from 0,0,0 --to 0,0,0 -o new"
    line = each("turn hut -o new", "copy {box}", "erase {box}", "pack hut.txt -o new", "show hut")
    expect turner("{line} --stand-in planks").exit_code == 2
    expect turner(line).exit_code == 0
  })
}

test "no stand-in goes where it's masked out, past the map, or over a block that has to stay"
    with scenarios {
  with_tool(() => {
    pack("hut", "spiral_tile ".repeat(6))
    pack("mask", ". 1 1 1 1 1")
    pack("map", ". weeds stone door:4 door:0\n\n. . . . door:4")
    options = "--mask mask --over weeds --over door --stand-in planks"
    expect turner("paste hut map -t mirror-z --at 0,0,0 {options} -o new").stdout == """
      replaced 1,0,0 spiral_tile:0 planks
      no-mirror 2,0,0 spiral_tile:0
      no-mirror 3,0,0 spiral_tile:0
      no-mirror 4,0,0 spiral_tile:0
      no-mirror 5,0,0 spiral_tile:0

      """
    expect shown("new") == "# y = 0\n. planks stone door:4 door:0\n\n# y = 1\n. . . . door:4\n"
  })
}

test "a stand-in over half of the map's door removes all of it" with scenarios {
  with_tool(() => {
    pack("hut", "spiral_tile desk:0 desk:4")
    pack("map", "door:0 door:1 .\n\ndoor:8 door:9 .")
    options = "--over door --stand-in planks"
    expect turner("paste hut map -t mirror-z --at 0,1,0 {options} -o new").stdout == """
      replaced 0,1,0 spiral_tile:0 planks
      removed 0,1,0 door:8
      removed 0,0,0 door:0
      replaced 1,1,0 desk:0 planks
      replaced 2,1,0 desk:4 planks
      removed 1,1,0 door:9
      removed 1,0,0 door:1

      """
    expect shown("new") == "# y = 0\n. . .\n\n# y = 1\nplanks planks planks\n"
  })
}

test "a stand-in for one cell of an object doesn't let the rest of it in" with scenarios {
  with_tool(() => {
    write_file("table", piano_table())
    pack("hut", "piano:1 piano:7")
    pack("map", ". .")
    expect turner("paste hut map -t mirror-x --at 0,0,0 --stand-in 5 -o new").stdout
      == "replaced 0,0,0 piano:7 5\npartner 1,0,0 piano:3\n"
    expect shown("new") == "# y = 0\n5 .\n"
  })
}

fn pack_land() {
  pack(
    "land",
    """
      stone stone stone stone stone stone stone
      stone stone stone stone stone stone stone
      stone stone stone stone stone stone stone

      grass grass grass grass grass grass grass
      grass grass planks planks grass grass grass
      grass grass grass grass grass grass grass

      planks . . bed:10 . . .
      planks planks door:3 bed:2 pillar:0 door:4 door:0
      bed:3 bed:11 stairs:18 stairs:9 bed:3 bed:11 bed:3

      . . . . . . .
      . planks door:24 . pillar:1 door:8 .
      . . . . . . door:1

      . . . . . . .
      . planks . . pillar:2 . .
      . . . . . . .
      """,
  )
}

const left_by_the_house: Str = """
  edge 3,2,1 bed:2
  edge 4,2,1 pillar:0
  unknown-code 5,2,1 door:4
  broken 6,2,1 door:0
  edge 1,2,2 bed:11
  unknown-code 3,2,2 stairs:9
  broken 6,2,2 bed:3
  edge 4,3,1 pillar:1
  broken 5,3,1 door:8
  broken 6,3,2 door:1

  """

test "copy takes a house, and lists what it leaves" with scenarios {
  with_tool(() => {
    pack_land()
    corners = each("--from 1,1,1 --to 6,3,2", "--from 6,3,2 --to 1,1,1", "--from 1,3,1 --to 6,1,2")
    expect turner("copy land {corners} --skip grass -o house")
      == CommandResult { stdout: left_by_the_house }
    expect shown("house") == """
      # y = 0
      . planks planks . . .
      . . . . . .

      # y = 1
      planks door:3 . . . .
      . stairs:18 . bed:3 bed:11 .

      # y = 2
      planks door:24 . . . .
      . . . . . .

      """
  })
}

test "erase makes air of the same house, and lists the same blocks" with scenarios {
  with_tool(() => {
    pack_land()
    expect turner("erase land --from 6,1,2 --to 1,3,1 --skip grass -o bare")
      == CommandResult { stdout: left_by_the_house }
    expect shown("bare") == """
      # y = 0
      stone stone stone stone stone stone stone
      stone stone stone stone stone stone stone
      stone stone stone stone stone stone stone

      # y = 1
      grass grass grass grass grass grass grass
      grass grass . . grass grass grass
      grass grass grass grass grass grass grass

      # y = 2
      planks . . bed:10 . . .
      planks . . bed:2 pillar:0 door:4 door:0
      bed:3 bed:11 . stairs:9 . . bed:3

      # y = 3
      . . . . . . .
      . . . . pillar:1 door:8 .
      . . . . . . door:1

      # y = 4
      . . . . . . .
      . planks . . pillar:2 . .
      . . . . . . .

      """
  })
}

test "a mask never cuts an object out of a map" with scenarios {
  with_tool(() => {
    pack_land()
    pack("mask", "stone stone stone .\nstone . . stone\n\n. stone . stone\nstone stone stone stone")
    expect turner("copy land --from 2,2,1 --to 5,3,2 --mask mask -o part") == CommandResult {
      stdout: """
        partner 2,2,1 door:3
        edge 3,2,1 bed:2
        edge 4,2,1 pillar:0
        partner 5,2,2 bed:11
        broken 5,3,1 door:8

        """,
    }

    expect shown("part") == "# y = 0\n. . . .\nstairs:18 . . .\n\n# y = 1\n. . . .\n. . . .\n"
  })
}

test "air and the kinds of --skip are neither taken nor listed" with scenarios {
  with_tool(() => {
    pack("map", "air:5 stone door:0 stairs:9 99:7")
    copy_all = "copy map --from 0,0,0 --to 4,0,0 -o new"
    expect turner("{copy_all} --skip door --skip 53") == CommandResult {}
    expect shown("new") == "# y = 0\n. stone . . 99:7\n"
    expect turner("{copy_all} --skip all") == CommandResult {}
    expect shown("new") == "# y = 0\n. . . . .\n"
    expect turner("erase map --from 0,0,0 --to 4,0,0 --skip door --skip 53 -o new")
      == CommandResult {}
    expect shown("new") == "# y = 0\nair:5 . door:0 stairs:9 .\n"
  })
}

test "a corner outside the map is refused, however far out it is" with scenarios {
  with_tool(() => {
    pack_land()
    far = each("7,3,2", "6,5,2", "6,4,3", "-1,0,0", "0,4294967296,0", "0,0,-99999999999999999999")
    corners = each("--from 1,1,1 --to {far}", "--from {far} --to 1,1,1")
    refusal = turner("{each("copy", "erase")} land {corners} -o new")
    expect refusal.exit_code == 2 and refusal.stdout == ""
    expect refusal.stderr.contains("{far} is outside the map, which is 7 x 5 x 3")
    expect read_file_bytes("new") is none
  })
}

test "a box's wrong options and masks are refused, and nothing is written" with scenarios {
  with_tool(() => {
    pack("map", "stone stone")
    line = "{each("copy", "erase")} map -o new --from 0,0,0"
    for options in ["--to 0,0", "--to 0,0,0,0", "--to 0,x,0", "--to 0,,0", "--skip stone"] {
      expect turner("{line} {options}").exit_code == 2
    }

    misnamed = turner("{line} --to 0,0,0 --skip stome")
    expect misnamed.exit_code == 2 and misnamed.stderr.contains("--skip: no kind is named stome")
    expect turner("{line} --to 0,0,0 --mask map")
      == refused(1, "map: it's 2 x 1 x 1, but the box is 1 x 1 x 1")
    expect read_file_bytes("new") is none
  })
}

test "a wrong option is refused, and nothing is written" with scenarios {
  with_tool(() => {
    pack("hut", "stone")
    options = each(
      "--at 0,0",
      "--at 0,0,0,0",
      "--at 0,x,0",
      "--at 0,0,2147483648",
      "--at 0,0,0 -t up",
      "--at 0,0,0 --over stome",
    )
    expect turner("paste hut hut -o new {options}").exit_code == 2
    expect read_file_bytes("new") is none
  })
}

// An option is its spellings and then its value, as in `-o --out new`.
const whole_lines: List<(Text, List<Text>)> = [
  ("paste hut map", ["-o --out new", "--at 0,0,0", "--mask hut", "--stand-in stone"]),
  ("turn hut", ["-o --out new"]),
  ("copy map", ["-o --out new", "--from 0,0,0", "--to 0,0,0", "--mask hut"]),
  ("erase map", ["-o --out new", "--from 0,0,0", "--to 0,0,0", "--mask hut"]),
  ("pack hut.txt", ["-o --out new"]),
  ("show hut", []),
]

fn spellings(option: Str) -> List<Text> {
  words = option.words().list()
  words[..words.size - 1].map(name => "{name} {words[words.size - 1]}")
}

test "an option that's given twice is refused by name, however it's spelled" with scenarios {
  with_tool(() => {
    for name in ["hut", "map"] { pack(name, "stone") }
    (command, own) = whole_lines[each(0..whole_lines.size)]
    options = own + ["-d --table table"]
    for option in options {
      others = options.filter(other => other != option).map(other => spellings(other)[0]).join(" ")
      long_name =
        option.words().first_where(word => word.starts_with("--")) else panic("it has one")
      for first in spellings(option) {
        for second in spellings(option) {
          var lines: List<Text> = ["{command} {first} {others} {second}"]
          if option.contains("--table") {
            lines += ["{first} {command} {others} {second}", "{first} {second} {command} {others}"]
          }

          for line in lines {
            refusal = run_command(line)
            expect refusal.exit_code == 2 and refusal.stdout == ""
            expect refusal.stderr.contains("{long_name} was given twice")
          }
        }
      }
    }

    expect read_file_bytes("new") is none
  })
}

test "a second mask or table can't take the first one's place, or get it overwritten"
    with scenarios {
  with_tool(() => {
    pack("map", "stone stone")
    pack("west", "1 .")
    pack("east", ". 1")
    write_file("mod", "kind 90 glass")
    erase = "erase map --from 0,0,0 --to 1,0,0 --mask west --mask east"
    expect turner("{erase} -o {each("new", "west")}").exit_code == 2
    expect turner("--table mod turn map -o mod").exit_code == 2
    expect shown("west") == "# y = 0\nstone .\n" and read_file_bytes("mod") == "kind 90 glass".bytes
    expect read_file_bytes("new") is none
  })
}

test "-t, --over and --skip may be repeated" with scenarios {
  with_tool(() => {
    pack("row", "stone stairs:0 grass")
    expect turner("paste row row --at 0,0,0 -t right --turn right --over stone --over grass -o new")
      == CommandResult { stdout: "collision 1,0,0 stairs:1 stairs:0\n" }
    expect turner("copy row --from 0,0,0 --to 2,0,0 --skip stone --skip stone --skip 53 -o new")
      == CommandResult {}
    expect shown("new") == "# y = 0\n. . grass\n"
  })
}

test "bad input is refused" with scenarios {
  with_tool(() => {
    write_file("cut", "BLK1aaaabbbbcccc")
    expect turner("show cut") == refused(1, "cut: its length doesn't match the size in its header")
    write_file("short", "BLK1")
    expect turner("show short") == refused(1, "short: it isn't a grid file")
    write_file("ragged", ". .\n.")
    expect turner("pack ragged -o new")
      == refused(1, "ragged: line 2: this row isn't as long as the first")
    expect turner("show table") == refused(1, "table: it isn't a grid file")
    expect turner("show lost") == refused(3, `"lost": no such file or folder`)
    write_file("table", "kind 1 ladder\n0 north")
    expect turner("show cut")
      == refused(1, "table: line 1: ladder: code 0 can't turn right, as no code means `east`")
  })
}

fn bed_table(role: Str) -> Text {
  var table = "kind 1 stone\nkind 26 bed"
  for code, side in ["south", "west", "north", "east"] {
    table.add("\n{code} +foot {role}:{side}\n{8 + (code + 2) % 4} +head {role}:{side}")
  }

  table
}

test "a table with a slip for `joins` is refused" with scenarios {
  with_tool(() => {
    (role, text) = each(("join", "bed:0\nbed:8"), ("Joins", "stone"))
    write_file("table", bed_table(role))
    write_file("hut.txt", text)
    refusal = turner("pack hut.txt -o hut")
    expect refusal.exit_code == 1 and refusal.stdout == ""
    expect refusal.stderr.contains("line 3: bed: `{role}:south`")
    expect read_file_bytes("hut") is none
  })
}

test "a role or a label that only has `join` inside it is accepted" with scenarios {
  with_tool(() => {
    var table = "kind 85 fence"
    for code, side in ["north", "east", "south", "west"] {
      table.add("\n{code} adjoins:{side} +joined")
    }

    write_file("table", table)
    pack("hut", "fence:0")
    expect shown("hut") == "# y = 0\nfence:0\n"
  })
}

fn refusal_of_table(text: Str) -> Text {
  pack("row", "stone stairs:0 grass")
  write_file("table", text)
  refusal = turner("turn row -t right -o new")
  expect refusal.exit_code == 1 and refusal.stdout == ""
  expect read_file_bytes("new") is none
  refusal.stderr
}

test "a table with no kinds is refused" with scenarios {
  with_tool(() => {
    expect refusal_of_table(each("", "\n", "\u{feff}", "# kinds to come\n\n"))
      == "turner: table: line 1: there are no kinds\n"
  })
}

test "a table with a bare CR is refused, with its line" with scenarios {
  with_tool(() => {
    (text, line) = each(
      ("kind 1 stone\nkind 2 grass\n# stairs\rkind 53 stairs\r  0 east\r  1 west\r", 3),
      ("# my blocks\rkind 1 stone\r", 1),
      ("kind 1 stone\r\nkind 2 grass\r\r\n", 2),
      ("kind 1 stone\n\n\r", 3),
    )
    expect refusal_of_table(text).starts_with("turner: table: line {line}: a CR ")
  })
}

test "a grid's text with a bare CR is refused, with its line" with scenarios {
  with_tool(() => {
    write_file(
      "old.txt",
      "stone stone stone stone\nstone grass{each("", " # a note")}\rgrass stone\n",
    )
    expect turner("pack old.txt -o new")
      == refused(1, "old.txt: line 2: a CR has no LF after it, and a line ends with LF or CR LF")
    expect read_file_bytes("new") is none
  })
}

// Mostly LF and CR LF. Returns the first line that has another ending too.
fn with_any_endings(text: Str, seed: u64) -> (Text, Int?) {
  var rng = random.new(seed), ended = "", first_odd: Int? = none
  lines = text.lines()
  for index, line in lines {
    is_odd = rng.below(lines.size) == 0
    endings: List<Text> = if is_odd { ["\r ", "\r\r\n", "\r\t\n"] } else { ["\n", "\r\n"] }
    ended.add(line + endings[rng.below(endings.size)])
    if is_odd { first_odd = first_odd else index + 1 }
  }

  (ended, first_odd)
}

test "however a file's lines end, it's read as written or refused" (seed: u64) with scenarios {
  with_tool(() => {
    pack("hut", "# a hut\nstairs:1 rail:7 # its floor\nsign:3 desk:2\n\nlog:1 .\n. door:9\n")
    file: Str = each("table", "hut.txt")
    (text, first_odd) = with_any_endings(scenarios.read_file(file) else panic("it's there"), seed)
    write_file(file, text)
    outcome = turner("pack hut.txt -o new")
    if first_odd is some(line) {
      expect outcome.exit_code == 1 and outcome.stderr.contains("{file}: line {line}: ")
      expect read_file_bytes("new") is none
    } else {
      expect read_file_bytes("new") == read_file_bytes("hut")
    }
  })
}

test "a label that runs into the next word is refused, with its kind" with scenarios {
  with_tool(() => {
    gap = each(",", "\u{a0}")
    expect refusal_of_table(bed_table("joins").replace(" joins", "{gap}joins"))
      .starts_with("turner: table: line 3: bed: `+foot")
  })
}

test "CR LF is fine, and so are digits, _ and - in a role or a label" with scenarios {
  with_tool(() => {
    var table = "# my blocks\r\nkind 1 stone\r\nkind 66 rail\r\n"
    for code, side in ["east", "west", "north", "south"] {
      table.add("  {code} rises_to-2:{side} +Top-half_2\r\n")
    }

    write_file("table", table)
    pack("row", "stone rail:0\r\n. .\r\n")
    expect turner("turn row -t right -o new") == CommandResult {}
    expect shown("new") == "# y = 0\n. stone\n. rail:3\n"
  })
}

test "a table that isn't UTF-8 is a bad table" with scenarios {
  with_tool(() => {
    pack("hut", "stone")
    write_file("table", concat(["kind 1 stone # caf", List.filled(1, u8(0xe9))]))
    expect turner("show hut") == refused(1, "table: it isn't UTF-8 text")
  })
}

test "an input is never overwritten" with scenarios {
  with_tool(() => {
    pack("hut", "stone")
    expect turner("pack hut.txt -o {each("./hut.txt", "table")}").exit_code == 2
    expect turner("pack hut.txt -o hut") == CommandResult {}
    pack("map", ".")
    expect turner("turn hut -t left -o hut").exit_code == 2
    for input in ["hut", "map", "table"] {
      expect turner("paste hut map --at 0,0,0 -o {input}").exit_code == 2
    }

    expect shown("map") == "# y = 0\n.\n"
  })
}

type Link = symbolic | chained | hard | through_folder

// Returns another path to the file.
fn link_to(file: Path, link: Link) -> Path {
  match link {
    :symbolic => file_details.make_symlink(file, "alias")
    :chained => {
      file_details.make_symlink(file, "between")
      file_details.make_symlink("between", "alias")
    }
    :hard => file_details.make_hard_link(file, "alias")
    :through_folder => {
      file_details.make_symlink(".", "here")
      return "here/{file.display()}"
    }
  }

  "alias"
}

// Makes every command's inputs, and tries each of them with its command line, which still needs
// an output.
fn each_input() -> (Text, Path) {
  for name in ["hut", "map", "mask"] { pack(name, "stone") }
  paste = "paste hut map --mask mask --over all --at 0,0,0"
  copy_box = "copy map --mask mask --from 0,0,0 --to 0,0,0"
  erase_box = copy_box.replace("copy", "erase")
  case: (Str, Path) = each(
    (paste, "hut"),
    (paste, "map"),
    (paste, "mask"),
    (paste, "table"),
    (copy_box, "map"),
    (copy_box, "mask"),
    (copy_box, "table"),
    (erase_box, "map"),
    (erase_box, "mask"),
    (erase_box, "table"),
    ("turn hut", "hut"),
    ("turn hut", "table"),
    ("pack hut.txt", "hut.txt"),
    ("pack hut.txt", "table"),
  )
  ("--table=table {case.0}", case.1)
}

fn with_input(line: Str, input: Str, other: Str) -> Text {
  line.replace("={input}", "={other}").replace(" {input}", " {other}")
}

test "whatever a readable input holds, it's used or called bad" (bytes: List<u8>) with scenarios {
  with_tool(() => {
    (line, file) = each_input()
    write_file(file.display(), bytes)
    outcome = run_command("{line} -o out")
    expect outcome.exit_code == if read_file_bytes("out") is none { 1 } else { 0 }
  })
}

test "a link between the output and an input is refused, whichever of them it is" with scenarios {
  with_tool(() => {
    (line, file) = each_input()
    input = file.display()
    before = read_file_bytes(input)
    alias = link_to(file, each(Link.all)).display()
    linked_input = with_input(line, input, alias)
    for arguments in ["{line} -o {alias}", "{linked_input} -o {input}"] {
      refusal = run_command(arguments)
      expect refusal.exit_code == 2 and refusal.stderr.contains("--out is one of the inputs")
      expect read_file_bytes(input) == before
    }
  })
}

test "no input is lost, wherever it's kept and however it's reached" with scenarios {
  with_tool(() => {
    (line, file) = each_input()
    contents = read_file_bytes(file.display()) else panic("it was just made")

    // A save to `out` replaces or removes all of these but the first.
    kept: Path =
      each("elsewhere", "out", ".out.19f79b1921bbcfff.saving~", ".out.19f79b1921bbcfff-16.saving~")
    write_file(kept.display(), contents)
    link: Link? = if each(false, true) { each(Link.all) } else { none }

    // std won't make a hard link to a numbered draft, so test/run.sh tries that.
    if link == :hard and kept.display().contains("-16") { return }
    given = if link is some(kind) { link_to(kept, kind) } else { kept }
    exit_code = run_command("{with_input(line, file.display(), given.display())} -o out").exit_code
    expect io.read(given) == contents
    if kept.display() == "elsewhere" { expect exit_code == 0 }
  })
}

test "a draft that a killed save left isn't taken as an input, since a save would remove it"
    with scenarios {
  with_tool(() => {
    pack("hut", "stone")
    draft: Path = each(".out.19f79b1921bbcfff.saving~", ".out.19f79b1921bbcfff-2.saving~")
    write_file(draft.display(), read_file_bytes("hut") else [])
    given = if each(false, true) { link_to(draft, :symbolic) } else { draft }
    refusal = turner("turn {given.display()} -o out")
    expect read_file_bytes(draft.display()) == read_file_bytes("hut")
    expect refusal.exit_code == 2 and refusal.stderr.contains("rename it")
  })
}

test "a link to another file is followed, and stays a link" with scenarios {
  with_tool(() => {
    pack("hut", "stone")
    pack("target", "grass")
    alias = link_to("target", each(Link.symbolic, :chained))
    expect turner("turn hut -o {alias.display()}").exit_code == 0
    expect shown("target") == shown("hut")
    expect file_details.link_target("alias") succeeds
  })
}

test "two commands that save to one output at once both succeed" with scenarios {
  with_tool(() => {
    pack("hut", "stairs:0")
    check_concurrent(
      "turn hut -t left -o new --table table",
      "turn hut -t right -o new --table table",
    )
  })
}

test "whatever fails, the output is the old file or the new one" with scenarios {
  with_tool(() => {
    pack("hut", "stone")
    write_file("hut.txt", "planks planks")
    check_all_or_nothing("pack hut.txt -o hut --table table", reads: ["show hut --table table"])
  })
}

test "whatever fails, a paste leaves the old map or the new one" with scenarios {
  with_tool(() => {
    pack("hut", "stairs:0")
    pack("map", ". stone")
    pack("new", "grass")
    check_all_or_nothing("paste hut map --at 0,0,0 -t left -o new --table table")
  })
}

// Each of these saves to `new`, which holds "old", and all but the first have a list.
fn each_save() -> Text {
  pack("hut", "stairs:9")
  write_file("new", "old")
  box = "hut --from 0,0,0 --to 0,0,0"
  line = each(
    "pack hut.txt",
    "turn hut -t right",
    "paste hut hut --at 1,0,0",
    "copy {box}",
    "erase {box}",
  )
  "{line} -o new --table table"
}

fn expect_true_report(line: Str, outcome: CommandResult) {
  if read_file_bytes("new") == "old".bytes {
    expect outcome.exit_code == 3 and not outcome.stderr.contains("was saved")
  } else if outcome.exit_code != 0 {
    expect outcome.exit_code == 3 and outcome.stderr.starts_with("turner: new was saved, but ")
    expect outcome.stderr.contains("the list is incomplete") == not line.starts_with("pack")
  }
}

test "whichever sync fails, the message says whether the output was replaced" with scenarios {
  with_tool(() => {
    line = each_save()
    scenarios.set_disk_fault(:error_after(each(0..8)), optional: true)
    expect_true_report(line, run_command(line))
  })
}

test "so it does if the list can't be printed" with scenarios {
  with_tool(() => {
    line = each_save()
    if line.starts_with("pack") { return }
    Stdout.flush.answer_next(:failed(each(:full, :other)))
    outcome = run_command(line)
    expect outcome.exit_code == 3
    expect_true_report(line, outcome)
  })
}

test "so it does if the disk's answer to the last step is lost" with scenarios {
  with_tool(() => {
    line = each_save()
    Disk.publish.answer_next(each(:timed_out, :malformed, :failed(:other)))
    outcome = run_command(line)
    expect outcome.exit_code == 3 and outcome.stderr.starts_with("turner: new may have been saved")
  })
}

test "whenever a signal comes, it ends a save, and leaves the old output or the new one alone"
    with scenarios {
  with_tool(() => {
    line = each_save()
    names = io.list_names(".")
    expect run_command(line).exit_code == 0
    whole = read_file_bytes("new")
    stop: unix.SignalKind = each(:int, :term, :hup)
    for ms in 0..1000 {
      write_file("new", "old")
      process = scenarios.start_command(line)
      if process.wait_for_exit(Duration.from_ms(ms)) is not none { return }
      process.signal(stop)
      exit_code = process.wait_for_exit(1s)
      expect io.list_names(".") == names and process.stderr() == ""
      if read_file_bytes("new") == whole {
        expect exit_code == Int(stop.exit_code()) or exit_code == 0
      } else {
        expect exit_code == Int(stop.exit_code()) and read_file_bytes("new") == "old".bytes
      }
    }

    panic("a small save takes less than a second")
  })
}
