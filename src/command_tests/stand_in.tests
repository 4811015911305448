// Pasting with a stand-in.
import server/scenarios { CommandResult, read_file_bytes, write_file }
import ./helpers { pack, piano_table, shown, turner, with_tool }

fn pack_floor_and_field() {
  pack("floor", "spiral_tile:0 stairs:0 stone\nstairs:9 . spiral_tile:17")
  pack("field", "grass grass grass grass grass\n".repeat(3) + "\n" + ". . . . .\n".repeat(3))
}

fn field_under(rows: Str) -> Text {
  "# y = 0\n" + "grass grass grass grass grass\n".repeat(3) + "\n# y = 1\n{rows}\n"
}

test "a stand-in takes the place of each block that has no mirrored form" with scenarios {
  with_tool(() => {
    pack_floor_and_field()
    expect turner("paste floor field -t mirror-x --at 1,1,0 --stand-in planks -o new")
      == CommandResult {
        stdout: """
          replaced 3,1,0 spiral_tile:0 planks
          replaced 1,1,1 spiral_tile:17 planks
          unknown-code 3,1,1 stairs:9

          """,
      }

    expect shown("new") == field_under(". stone stairs:1 planks .\n. planks . . .\n. . . . .")
  })
}

test "a stand-in isn't turned, and takes nothing from the old block's state" with scenarios {
  with_tool(() => {
    pack_floor_and_field()
    expect turner("paste floor field -t right -t mirror-x --at 0,1,0 --stand-in 53:18 -o new")
      == CommandResult {
        stdout: """
          replaced 0,1,0 spiral_tile:0 stairs:18
          unknown-code 1,1,0 stairs:9
          replaced 1,1,2 spiral_tile:17 stairs:18

          """,
      }

    expect shown("new") == field_under("stairs:18 . . . .\nstairs:2 . . . .\nstone stairs:18 . . .")
  })
}

test "nothing is replaced if the chain doesn't end mirrored" with scenarios {
  with_tool(() => {
    pack_floor_and_field()
    expect turner("paste floor field -t mirror-x -t mirror-z --at 0,1,0 --stand-in planks -o new")
      == CommandResult { stdout: "unknown-code 2,1,0 stairs:9\n" }
    expect shown("new")
      == field_under("spiral_tile:19 . . . .\nstone stairs:1 spiral_tile:2 . .\n. . . . .")
  })
}

test "a stand-in that can't be used is refused, whatever the chain" with scenarios {
  with_tool(() => {
    pack_floor_and_field()
    block = each("marble", ".", "air:5", "stairs:9", "door:0")
    steps = each("-t mirror-x", "-t right")
    refusal = turner("paste floor field {steps} --at 1,1,0 --stand-in {block} -o new")
    expect refusal.exit_code == 2 and refusal.stdout == ""
    expect refusal.stderr.contains("--stand-in: ") and refusal.stderr.contains(block)
    expect read_file_bytes("new") is none
  })
}

test "only paste takes a stand-in" with scenarios {
  with_tool(() => {
    pack("hut", "stone")
    box = "hut --from 0,0,0 --to 0,0,0 -o new"
    line = each("turn hut -o new", "copy {box}", "erase {box}", "pack hut.txt -o new", "show hut")
    expect turner("{line} --stand-in planks").exit_code == 2
    expect turner(line).exit_code == 0
  })
}

test "no stand-in goes where it's masked out, past the map, or over a block that has to stay"
    with scenarios {
  with_tool(() => {
    pack("hut", "spiral_tile ".repeat(6))
    pack("mask", ". 1 1 1 1 1")
    pack("map", ". weeds stone door:4 door:0\n\n. . . . door:4")
    options = "--mask mask --over weeds --over door --stand-in planks"
    expect turner("paste hut map -t mirror-z --at 0,0,0 {options} -o new").stdout == """
      replaced 1,0,0 spiral_tile:0 planks
      no-mirror 2,0,0 spiral_tile:0
      no-mirror 3,0,0 spiral_tile:0
      no-mirror 4,0,0 spiral_tile:0
      no-mirror 5,0,0 spiral_tile:0

      """
    expect shown("new") == "# y = 0\n. planks stone door:4 door:0\n\n# y = 1\n. . . . door:4\n"
  })
}

test "a stand-in over half of the map's door removes all of it" with scenarios {
  with_tool(() => {
    pack("hut", "spiral_tile desk:0 desk:4")
    pack("map", "door:0 door:1 .\n\ndoor:8 door:9 .")
    options = "--over door --stand-in planks"
    expect turner("paste hut map -t mirror-z --at 0,1,0 {options} -o new").stdout == """
      replaced 0,1,0 spiral_tile:0 planks
      removed 0,1,0 door:8
      removed 0,0,0 door:0
      replaced 1,1,0 desk:0 planks
      replaced 2,1,0 desk:4 planks
      removed 1,1,0 door:9
      removed 1,0,0 door:1

      """
    expect shown("new") == "# y = 0\n. . .\n\n# y = 1\nplanks planks planks\n"
  })
}

test "a stand-in for one cell of an object doesn't let the rest of it in" with scenarios {
  with_tool(() => {
    write_file("table", piano_table())
    pack("hut", "piano:1 piano:7")
    pack("map", ". .")
    expect turner("paste hut map -t mirror-x --at 0,0,0 --stand-in 5 -o new").stdout
      == "replaced 0,0,0 piano:7 5\npartner 1,0,0 piano:3\n"
    expect shown("new") == "# y = 0\n5 .\n"
  })
}
