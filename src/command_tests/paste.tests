// Pasting a building, and what that does to its objects and the map's.
import server/scenarios { CommandResult, write_file }
import ./helpers { pack, piano_table, refused, shown, turner, with_tool }

fn pack_wall_and_street() {
  pack("wall", "stone stone stone stone stone stone bed:3 bed:11")
  pack(
    "street",
    """
      door:4 door:4 door:0 stairs:9 pillar:0 door:0 door:1 door:20

      door:8 door:10 door:8 . pillar:1 stairs:9 door:9 door:8

      . . door:4 . pillar:7 . . .
      """,
  )
}

test "paste lists collisions, and blocks that have no mirrored form or miss the map"
    with scenarios {
  with_tool(() => {
    pack("hut", "stairs:0 planks . spiral_tile:0 planks planks")
    pack("map", "weeds weeds grass stone . .")
    expect turner("paste hut map -t mirror-x --at -1,0,0 --over weeds -o new") == CommandResult {
      stdout: "no-mirror 1,0,0 spiral_tile:0\ncollision 3,0,0 planks stone\noutside -1,0,0 planks\n",
    }

    expect shown("new") == "# y = 0\nplanks weeds grass stone stairs:1 .\n"
    expect turner("paste hut map --at 0,0,0 --over all -o new") == CommandResult {}
    expect shown("new") == "# y = 0\nstairs:0 planks grass spiral_tile:0 planks planks\n"
  })
}

test "an object is pasted whole or left out whole" with scenarios {
  with_tool(() => {
    pack("hut", "door:0 door:0 door:0 desk:0 desk:4\n\ndoor:8 door:8 . . .")
    pack("map", ". . . . .\n\n. . . stone .")
    expect turner("paste hut map -t mirror-x --at 0,0,0 -o new").stdout == """
      no-mirror 0,0,0 desk:4
      no-mirror 1,0,0 desk:0
      broken 2,0,0 door:2
      partner 3,0,0 door:2
      collision 3,1,0 door:9 stone

      """
    expect shown("new") == "# y = 0\n. . . . door:2\n\n# y = 1\n. . . stone door:9\n"
  })
}

test "one cell with no mirrored form keeps the rest of its object out" with scenarios {
  with_tool(() => {
    write_file("table", piano_table())
    pack("hut", "piano:1 piano:7")
    pack("map", ". .")
    expect turner("paste hut map -t mirror-x --at 0,0,0 -o new").stdout
      == "no-mirror 0,0,0 piano:7\npartner 1,0,0 piano:3\n"
    expect shown("new") == shown("map")
  })
}

test "overwriting half of the map's door removes all of it" with scenarios {
  with_tool(() => {
    pack("hut", "stone")
    pack("map", "door:0 door:0\n\ndoor:8 door:8")
    expect turner("paste hut map --at 0,0,0 --over door -o new").stdout
      == "removed 0,0,0 door:0\nremoved 0,1,0 door:8\n"
    expect shown("new") == "# y = 0\nstone door:0\n\n# y = 1\n. door:8\n"
  })
}

test "the map's door is left alone if the table lacks one of its codes" with scenarios {
  with_tool(() => {
    pack("hut", "stone")
    pack("map", "door:4\n\ndoor:8")
    (y, half) = each((0, "door:4"), (1, "door:8"))
    outcome = turner("paste hut map --at 0,{y},0 --over door -o new")
    expect shown("new") == shown("map")
    expect outcome == CommandResult { stdout: "collision 0,{y},0 stone {half}\n" }
  })
}

test "unknown blocks and the objects that join them collide, even with --over all" with scenarios {
  with_tool(() => {
    pack_wall_and_street()
    expect turner("paste wall street --at 0,0,0 --over all -o low") == CommandResult {
      stdout: """
        collision 0,0,0 stone door:4
        collision 1,0,0 stone door:4
        removed 2,0,0 door:0
        removed 2,1,0 door:8
        collision 4,0,0 stone pillar:0
        removed 5,0,0 door:0
        partner 6,0,0 bed:3
        collision 7,0,0 bed:11 door:20

        """,
    }

    expect shown("low") == """
      # y = 0
      door:4 door:4 stone stone pillar:0 stone door:1 door:20

      # y = 1
      door:8 door:10 . . pillar:1 stairs:9 door:9 door:8

      # y = 2
      . . door:4 . pillar:7 . . .

      """
  })
}

test "a join protects an object from above or below, and a touch doesn't" with scenarios {
  with_tool(() => {
    pack_wall_and_street()
    expect turner("paste wall street --at 0,1,0 --over door --over pillar -o high")
      == CommandResult {
        stdout: """
          collision 0,1,0 stone door:8
          collision 1,1,0 stone door:10
          removed 2,1,0 door:8
          removed 2,0,0 door:0
          collision 4,1,0 stone pillar:1
          collision 5,1,0 stone stairs:9
          partner 6,1,0 bed:3
          collision 7,1,0 bed:11 door:8

          """,
      }

    expect shown("high") == """
      # y = 0
      door:4 door:4 . stairs:9 pillar:0 door:0 door:1 door:20

      # y = 1
      door:8 door:10 stone stone pillar:1 stairs:9 door:9 door:8

      # y = 2
      . . door:4 . pillar:7 . . .

      """
  })
}

test "a stray half of a door in the map doesn't take the new door with it" with scenarios {
  with_tool(() => {
    pack("hut", "door:0\n\ndoor:8")
    pack("map", ".\n\ndoor:9")
    expect turner("paste hut map --at 0,0,0 --over door -o new").stdout == "removed 0,1,0 door:9\n"
    expect shown("new") == shown("hut")
  })
}

test "a mask turns with the building, can paste air, and never cuts an object" with scenarios {
  with_tool(() => {
    pack("hut", "planks planks . desk:0 desk:4")
    pack("mask", "1 . 1 1 .")
    pack("map", "grass grass grass grass grass")
    expect turner("paste hut map --mask mask -t half --at 0,0,0 --over all -o new")
      == CommandResult { stdout: "partner 1,0,0 desk:2\n" }
    expect shown("new") == "# y = 0\ngrass grass . grass planks\n"
    expect turner("paste hut map --mask mask --at 0,0,0 -o mask").exit_code == 2

    pack("mask", "1\n1\n1\n1\n1")
    expect turner("paste hut map --mask mask -t right --at 0,0,0 -o new")
      == refused(1, "mask: it's 1 x 1 x 5, but the building is 5 x 1 x 1")
  })
}
