// Packing, showing and turning a grid.
import server/scenarios { CommandResult, read_file_bytes }
import ./helpers { pack, shown, turner, with_tool }

test "pack and show" with scenarios {
  with_tool(() => {
    pack("hut", "stairs:3 .")
    expect read_file_bytes("hut")
      == ['B', 'L', 'K', '1', 2, 0, 0, 0, 1, 0, 0, 0, 1, 0, 0, 0, 53, 0, 3, 0]
    expect turner("show hut") == CommandResult { stdout: "# y = 0\nstairs:3 .\n" }
  })
}

test "turn moves blocks and rewrites their codes" with scenarios {
  with_tool(() => {
    pack("hut", "stairs:3 rail:6 stone:200\nlog:17 . sign:0")
    expect turner("turn hut -t right -o new") == CommandResult {}
    expect shown("new") == "# y = 0\nlog:18 stairs:0\n. rail:7\nsign:4 stone:200\n"
  })
}

test "turn keeps and lists the codes that it can't rewrite" with scenarios {
  with_tool(() => {
    pack("hut", "spiral_tile:1 stairs:0 stairs:9")
    expect turner("turn hut -t mirror-x -o new")
      == CommandResult { stdout: "unknown-code 0,0,0 stairs:9\nno-mirror 2,0,0 spiral_tile:1\n" }
    expect shown("new") == "# y = 0\nstairs:9 stairs:1 spiral_tile:1\n"
  })
}
