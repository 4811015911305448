// Options that are wrong or repeated.
import server/scenarios { CommandResult, read_file_bytes, run_command, write_file }
import ./helpers { pack, shown, turner, with_tool }

// An option is its spellings and then its value, as in `-o --out new`.
const whole_lines: List<(Text, List<Text>)> = [
  ("paste hut map", ["-o --out new", "--at 0,0,0", "--mask hut", "--stand-in stone"]),
  ("turn hut", ["-o --out new"]),
  ("copy map", ["-o --out new", "--from 0,0,0", "--to 0,0,0", "--mask hut"]),
  ("erase map", ["-o --out new", "--from 0,0,0", "--to 0,0,0", "--mask hut"]),
  ("pack hut.txt", ["-o --out new"]),
  ("show hut", []),
]

fn spellings(option: Str) -> List<Text> {
  words = option.words().list()
  words[..words.size - 1].map(name => "{name} {words[words.size - 1]}")
}

test "a wrong option is refused, and nothing is written" with scenarios {
  with_tool(() => {
    pack("hut", "stone")
    options = each(
      "--at 0,0",
      "--at 0,0,0,0",
      "--at 0,x,0",
      "--at 0,0,2147483648",
      "--at 0,0,0 -t up",
      "--at 0,0,0 --over stome",
    )
    expect turner("paste hut hut -o new {options}").exit_code == 2
    expect read_file_bytes("new") is none
  })
}

test "an option that's given twice is refused by name, however it's spelled" with scenarios {
  with_tool(() => {
    for name in ["hut", "map"] { pack(name, "stone") }
    (command, own) = whole_lines[each(0..whole_lines.size)]
    options = own + ["-d --table table"]
    for option in options {
      others = options.filter(other => other != option).map(other => spellings(other)[0]).join(" ")
      long_name =
        option.words().first_where(word => word.starts_with("--")) else panic("it has one")
      for first in spellings(option) {
        for second in spellings(option) {
          var lines: List<Text> = ["{command} {first} {others} {second}"]
          if option.contains("--table") {
            lines += ["{first} {command} {others} {second}", "{first} {second} {command} {others}"]
          }

          for line in lines {
            refusal = run_command(line)
            expect refusal.exit_code == 2 and refusal.stdout == ""
            expect refusal.stderr.contains("{long_name} was given twice")
          }
        }
      }
    }

    expect read_file_bytes("new") is none
  })
}

test "a second mask or table can't take the first one's place, or get it overwritten"
    with scenarios {
  with_tool(() => {
    pack("map", "stone stone")
    pack("west", "1 .")
    pack("east", ". 1")
    write_file("mod", "kind 90 glass")
    erase = "erase map --from 0,0,0 --to 1,0,0 --mask west --mask east"
    expect turner("{erase} -o {each("new", "west")}").exit_code == 2
    expect turner("--table mod turn map -o mod").exit_code == 2
    expect shown("west") == "# y = 0\nstone .\n" and read_file_bytes("mod") == "kind 90 glass".bytes
    expect read_file_bytes("new") is none
  })
}

test "-t, --over and --skip may be repeated" with scenarios {
  with_tool(() => {
    pack("row", "stone stairs:0 grass")
    expect turner("paste row row --at 0,0,0 -t right --turn right --over stone --over grass -o new")
      == CommandResult { stdout: "collision 1,0,0 stairs:1 stairs:0\n" }
    expect turner("copy row --from 0,0,0 --to 2,0,0 --skip stone --skip stone --skip 53 -o new")
      == CommandResult {}
    expect shown("new") == "# y = 0\n. . grass\n"
  })
}
