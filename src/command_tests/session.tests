// One modder's session, in which most of the rules meet.
import server/scenarios { CommandResult, read_file_bytes, run_command, write_file }
import ./helpers { pack, shown, turner, with_tool }

fn pack_hut_and_yard() {
  pack(
    "hut",
    """
      desk:0 desk:4 spiral_tile:17 stairs:20 planks
      door:0 door:1 spiral_tile:0 bed:3 bed:11

      . . . . .
      door:8 . . . sign:1
      """,
  )
  pack(
    "yard",
    """
      grass grass grass grass
      grass door:0 grass grass

      weeds . stone .
      . door:8 weeds .

      . . . .
      . . . .
      """,
  )
}

test "a hut is turned and mirrored, apart from the codes of its desk and tiles" with scenarios {
  with_tool(() => {
    pack_hut_and_yard()
    expect turner("turn hut -t right -t mirror-x -o turned") == CommandResult {
      stdout: """
        no-mirror 0,0,0 desk:0
        no-mirror 0,0,1 desk:4
        no-mirror 0,0,2 spiral_tile:17
        no-mirror 1,0,2 spiral_tile:0

        """,
    }

    expect shown("turned") == """
      # y = 0
      desk:0 door:1
      desk:4 door:0
      spiral_tile:17 spiral_tile:0
      stairs:22 bed:0
      planks bed:8

      # y = 1
      . door:9
      . .
      . .
      . .
      . sign:11

      """
  })
}

test "a mirrored hut is pasted into a yard, with a stand-in over the yard's door" with scenarios {
  with_tool(() => {
    pack_hut_and_yard()
    options = "--over weeds --over door --stand-in planks"
    expect turner("paste hut yard -t mirror-z --at 0,1,0 {options} -o new") == CommandResult {
      stdout: """
        broken 1,1,0 door:3
        no-mirror 2,1,0 spiral_tile:0
        partner 3,1,0 bed:3
        outside 4,1,0 bed:11
        replaced 0,1,1 desk:0 planks
        replaced 1,1,1 desk:4 planks
        removed 1,1,1 door:8
        removed 1,0,1 door:0
        replaced 2,1,1 spiral_tile:17 planks
        outside 4,1,1 planks
        outside 4,2,0 sign:7

        """,
    }

    expect shown("new") == """
      # y = 0
      grass grass grass grass
      grass . grass grass

      # y = 1
      door:0 . stone .
      planks planks planks stairs:20

      # y = 2
      door:9 . . .
      . . . .

      """
  })
}

test "a paste onto the yard's own file writes nothing" with scenarios {
  with_tool(() => {
    pack_hut_and_yard()
    before = read_file_bytes("yard")
    refusal = turner("paste hut yard --at 0,1,0 -o ./yard")
    expect refusal.exit_code == 2 and refusal.stdout == "" and refusal.stderr.contains("inputs")
    expect read_file_bytes("yard") == before
  })
}

test "a turn with a table whose ladder can't face west writes nothing" with scenarios {
  with_tool(() => {
    pack_hut_and_yard()
    write_file("cut", "kind 1 stone\nkind 65 ladder\n  0 north\n  1 east\n  2 south\n")
    refusal = run_command("--table cut turn hut -t right -o new")
    expect refusal.exit_code == 1 and refusal.stdout == "" and refusal.stderr.contains("ladder:")
    expect read_file_bytes("new") is none
  })
}
