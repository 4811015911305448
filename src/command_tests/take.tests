// Copying and erasing a box.
import server/scenarios { CommandResult, read_file_bytes }
import ./helpers { pack, refused, shown, turner, with_tool }

fn pack_land() {
  pack(
    "land",
    """
      stone stone stone stone stone stone stone
      stone stone stone stone stone stone stone
      stone stone stone stone stone stone stone

      grass grass grass grass grass grass grass
      grass grass planks planks grass grass grass
      grass grass grass grass grass grass grass

      planks . . bed:10 . . .
      planks planks door:3 bed:2 pillar:0 door:4 door:0
      bed:3 bed:11 stairs:18 stairs:9 bed:3 bed:11 bed:3

      . . . . . . .
      . planks door:24 . pillar:1 door:8 .
      . . . . . . door:1

      . . . . . . .
      . planks . . pillar:2 . .
      . . . . . . .
      """,
  )
}

const left_by_the_house: Str = """
  edge 3,2,1 bed:2
  edge 4,2,1 pillar:0
  unknown-code 5,2,1 door:4
  broken 6,2,1 door:0
  edge 1,2,2 bed:11
  unknown-code 3,2,2 stairs:9
  broken 6,2,2 bed:3
  edge 4,3,1 pillar:1
  broken 5,3,1 door:8
  broken 6,3,2 door:1

  """

test "copy takes a house, and lists what it leaves" with scenarios {
  with_tool(() => {
    pack_land()
    corners = each("--from 1,1,1 --to 6,3,2", "--from 6,3,2 --to 1,1,1", "--from 1,3,1 --to 6,1,2")
    expect turner("copy land {corners} --skip grass -o house")
      == CommandResult { stdout: left_by_the_house }
    expect shown("house") == """
      # y = 0
      . planks planks . . .
      . . . . . .

      # y = 1
      planks door:3 . . . .
      . stairs:18 . bed:3 bed:11 .

      # y = 2
      planks door:24 . . . .
      . . . . . .

      """
  })
}

test "erase makes air of the same house, and lists the same blocks" with scenarios {
  with_tool(() => {
    pack_land()
    expect turner("erase land --from 6,1,2 --to 1,3,1 --skip grass -o bare")
      == CommandResult { stdout: left_by_the_house }
    expect shown("bare") == """
      # y = 0
      stone stone stone stone stone stone stone
      stone stone stone stone stone stone stone
      stone stone stone stone stone stone stone

      # y = 1
      grass grass grass grass grass grass grass
      grass grass . . grass grass grass
      grass grass grass grass grass grass grass

      # y = 2
      planks . . bed:10 . . .
      planks . . bed:2 pillar:0 door:4 door:0
      bed:3 bed:11 . stairs:9 . . bed:3

      # y = 3
      . . . . . . .
      . . . . pillar:1 door:8 .
      . . . . . . door:1

      # y = 4
      . . . . . . .
      . planks . . pillar:2 . .
      . . . . . . .

      """
  })
}

test "a mask never cuts an object out of a map" with scenarios {
  with_tool(() => {
    pack_land()
    pack("mask", "stone stone stone .\nstone . . stone\n\n. stone . stone\nstone stone stone stone")
    expect turner("copy land --from 2,2,1 --to 5,3,2 --mask mask -o part") == CommandResult {
      stdout: """
        partner 2,2,1 door:3
        edge 3,2,1 bed:2
        edge 4,2,1 pillar:0
        partner 5,2,2 bed:11
        broken 5,3,1 door:8

        """,
    }

    expect shown("part") == "# y = 0\n. . . .\nstairs:18 . . .\n\n# y = 1\n. . . .\n. . . .\n"
  })
}

test "air and the kinds of --skip are neither taken nor listed" with scenarios {
  with_tool(() => {
    pack("map", "air:5 stone door:0 stairs:9 99:7")
    copy_all = "copy map --from 0,0,0 --to 4,0,0 -o new"
    expect turner("{copy_all} --skip door --skip 53") == CommandResult {}
    expect shown("new") == "# y = 0\n. stone . . 99:7\n"
    expect turner("{copy_all} --skip all") == CommandResult {}
    expect shown("new") == "# y = 0\n. . . . .\n"
    expect turner("erase map --from 0,0,0 --to 4,0,0 --skip door --skip 53 -o new")
      == CommandResult {}
    expect shown("new") == "# y = 0\nair:5 . door:0 stairs:9 .\n"
  })
}

test "a corner outside the map is refused, however far out it is" with scenarios {
  with_tool(() => {
    pack_land()
    far = each("7,3,2", "6,5,2", "6,4,3", "-1,0,0", "0,4294967296,0", "0,0,-99999999999999999999")
    corners = each("--from 1,1,1 --to {far}", "--from {far} --to 1,1,1")
    refusal = turner("{each("copy", "erase")} land {corners} -o new")
    expect refusal.exit_code == 2 and refusal.stdout == ""
    expect refusal.stderr.contains("{far} is outside the map, which is 7 x 5 x 3")
    expect read_file_bytes("new") is none
  })
}

test "a box's wrong options and masks are refused, and nothing is written" with scenarios {
  with_tool(() => {
    pack("map", "stone stone")
    line = "{each("copy", "erase")} map -o new --from 0,0,0"
    for options in ["--to 0,0", "--to 0,0,0,0", "--to 0,x,0", "--to 0,,0", "--skip stone"] {
      expect turner("{line} {options}").exit_code == 2
    }

    misnamed = turner("{line} --to 0,0,0 --skip stome")
    expect misnamed.exit_code == 2 and misnamed.stderr.contains("--skip: no kind is named stome")
    expect turner("{line} --to 0,0,0 --mask map")
      == refused(1, "map: it's 2 x 1 x 1, but the box is 1 x 1 x 1")
    expect read_file_bytes("new") is none
  })
}
