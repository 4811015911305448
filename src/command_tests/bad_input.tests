// Tables and grids that are refused, and some odd ones that aren't.
import random
import server/scenarios { CommandResult, read_file_bytes, run_command, write_file }
import ./helpers { each_input, pack, refused, shown, turner, with_tool }

fn bed_table(role: Str) -> Text {
  var table = "kind 1 stone\nkind 26 bed"
  for code, side in ["south", "west", "north", "east"] {
    table.add("\n{code} +foot {role}:{side}\n{8 + (code + 2) % 4} +head {role}:{side}")
  }

  table
}

fn refusal_of_table(text: Str) -> Text {
  pack("row", "stone stairs:0 grass")
  write_file("table", text)
  refusal = turner("turn row -t right -o new")
  expect refusal.exit_code == 1 and refusal.stdout == ""
  expect read_file_bytes("new") is none
  refusal.stderr
}

// Mostly LF and CR LF. Returns the first line that has another ending too.
fn with_any_endings(text: Str, seed: u64) -> (Text, Int?) {
  var rng = random.new(seed), ended = "", first_odd: Int? = none
  lines = text.lines()
  for index, line in lines {
    is_odd = rng.below(lines.size) == 0
    endings: List<Text> = if is_odd { ["\r ", "\r\r\n", "\r\t\n"] } else { ["\n", "\r\n"] }
    ended.add(line + endings[rng.below(endings.size)])
    if is_odd { first_odd = first_odd else index + 1 }
  }

  (ended, first_odd)
}

test "bad input is refused" with scenarios {
  with_tool(() => {
    write_file("cut", "BLK1aaaabbbbcccc")
    expect turner("show cut") == refused(1, "cut: its length doesn't match the size in its header")
    write_file("short", "BLK1")
    expect turner("show short") == refused(1, "short: it isn't a grid file")
    write_file("ragged", ". .\n.")
    expect turner("pack ragged -o new")
      == refused(1, "ragged: line 2: this row isn't as long as the first")
    expect turner("show table") == refused(1, "table: it isn't a grid file")
    expect turner("show lost") == refused(3, `"lost": no such file or folder`)
    write_file("table", "kind 1 ladder\n0 north")
    expect turner("show cut")
      == refused(1, "table: line 1: ladder: code 0 can't turn right, as no code means `east`")
  })
}

test "a table with a slip for `joins` is refused" with scenarios {
  with_tool(() => {
    (role, text) = each(("join", "bed:0\nbed:8"), ("Joins", "stone"))
    write_file("table", bed_table(role))
    write_file("hut.txt", text)
    refusal = turner("pack hut.txt -o hut")
    expect refusal.exit_code == 1 and refusal.stdout == ""
    expect refusal.stderr.contains("line 3: bed: `{role}:south`")
    expect read_file_bytes("hut") is none
  })
}

test "a role or a label that only has `join` inside it is accepted" with scenarios {
  with_tool(() => {
    var table = "kind 85 fence"
    for code, side in ["north", "east", "south", "west"] {
      table.add("\n{code} adjoins:{side} +joined")
    }

    write_file("table", table)
    pack("hut", "fence:0")
    expect shown("hut") == "# y = 0\nfence:0\n"
  })
}

test "a table with no kinds is refused" with scenarios {
  with_tool(() => {
    expect refusal_of_table(each("", "\n", "\u{feff}", "# kinds to come\n\n"))
      == "turner: table: line 1: there are no kinds\n"
  })
}

test "a table with a bare CR is refused, with its line" with scenarios {
  with_tool(() => {
    (text, line) = each(
      ("kind 1 stone\nkind 2 grass\n# stairs\rkind 53 stairs\r  0 east\r  1 west\r", 3),
      ("# my blocks\rkind 1 stone\r", 1),
      ("kind 1 stone\r\nkind 2 grass\r\r\n", 2),
      ("kind 1 stone\n\n\r", 3),
    )
    expect refusal_of_table(text).starts_with("turner: table: line {line}: a CR ")
  })
}

test "a grid's text with a bare CR is refused, with its line" with scenarios {
  with_tool(() => {
    write_file(
      "old.txt",
      "stone stone stone stone\nstone grass{each("", " # a note")}\rgrass stone\n",
    )
    expect turner("pack old.txt -o new")
      == refused(1, "old.txt: line 2: a CR has no LF after it, and a line ends with LF or CR LF")
    expect read_file_bytes("new") is none
  })
}

test "however a file's lines end, it's read as written or refused" (seed: u64) with scenarios {
  with_tool(() => {
    pack("hut", "# a hut\nstairs:1 rail:7 # its floor\nsign:3 desk:2\n\nlog:1 .\n. door:9\n")
    file: Str = each("table", "hut.txt")
    (text, first_odd) = with_any_endings(scenarios.read_file(file) else panic("it's there"), seed)
    write_file(file, text)
    outcome = turner("pack hut.txt -o new")
    if first_odd is some(line) {
      expect outcome.exit_code == 1 and outcome.stderr.contains("{file}: line {line}: ")
      expect read_file_bytes("new") is none
    } else {
      expect read_file_bytes("new") == read_file_bytes("hut")
    }
  })
}

test "a label that runs into the next word is refused, with its kind" with scenarios {
  with_tool(() => {
    gap = each(",", "\u{a0}")
    expect refusal_of_table(bed_table("joins").replace(" joins", "{gap}joins"))
      .starts_with("turner: table: line 3: bed: `+foot")
  })
}

test "CR LF is fine, and so are digits, _ and - in a role or a label" with scenarios {
  with_tool(() => {
    var table = "# my blocks\r\nkind 1 stone\r\nkind 66 rail\r\n"
    for code, side in ["east", "west", "north", "south"] {
      table.add("  {code} rises_to-2:{side} +Top-half_2\r\n")
    }

    write_file("table", table)
    pack("row", "stone rail:0\r\n. .\r\n")
    expect turner("turn row -t right -o new") == CommandResult {}
    expect shown("new") == "# y = 0\n. stone\n. rail:3\n"
  })
}

test "a table that isn't UTF-8 is a bad table" with scenarios {
  with_tool(() => {
    pack("hut", "stone")
    write_file("table", concat(["kind 1 stone # caf", List.filled(1, u8(0xe9))]))
    expect turner("show hut") == refused(1, "table: it isn't UTF-8 text")
  })
}

test "whatever a readable input holds, it's used or called bad" (bytes: List<u8>) with scenarios {
  with_tool(() => {
    (line, file) = each_input()
    write_file(file.display(), bytes)
    outcome = run_command("{line} -o out")
    expect outcome.exit_code == if read_file_bytes("out") is none { 1 } else { 0 }
  })
}
