// What the tests in this folder share. They run the real main on a simulated machine.
import file_details
import server/scenarios { CommandResult, run_command, write_file }
import ../main
import ../samples

pub fn with_tool(scene: fn()) {
  scenarios.run(main.main, autostart: false, files: [("table", samples.table_text)], scene)
}

pub fn turner(arguments: Str) -> CommandResult { run_command("{arguments} --table table") }

pub fn pack(name: Str, text: Str) {
  write_file("{name}.txt", text)
  expect turner("pack {name}.txt -o {name}") == CommandResult {}
}

pub fn shown(name: Str) -> Text { turner("show {name}").stdout }

pub fn refused(exit_code: Int, message: Str) -> CommandResult {
  CommandResult { exit_code, stderr: "turner: {message}\n" }
}

// Only one half of a piano has a mirrored form.
pub fn piano_table() -> Text {
  var table = "kind 9 piano"
  for code, side in ["north", "east", "south", "west"] {
    table.add("\n{code} joins:{side}\n{code + 4} left joins:{side}")
  }

  table
}

pub type Link = symbolic | chained | hard | through_folder

// Returns another path to the file.
pub fn link_to(file: Path, link: Link) -> Path {
  match link {
    :symbolic => file_details.make_symlink(file, "alias")
    :chained => {
      file_details.make_symlink(file, "between")
      file_details.make_symlink("between", "alias")
    }
    :hard => file_details.make_hard_link(file, "alias")
    :through_folder => {
      file_details.make_symlink(".", "here")
      return "here/{file.display()}"
    }
  }

  "alias"
}

// Makes every command's inputs, and tries each of them with its command line, which still needs
// an output.
pub fn each_input() -> (Text, Path) {
  for name in ["hut", "map", "mask"] { pack(name, "stone") }
  paste = "paste hut map --mask mask --over all --at 0,0,0"
  copy_box = "copy map --mask mask --from 0,0,0 --to 0,0,0"
  erase_box = copy_box.replace("copy", "erase")
  case: (Str, Path) = each(
    (paste, "hut"),
    (paste, "map"),
    (paste, "mask"),
    (paste, "table"),
    (copy_box, "map"),
    (copy_box, "mask"),
    (copy_box, "table"),
    (erase_box, "map"),
    (erase_box, "mask"),
    (erase_box, "table"),
    ("turn hut", "hut"),
    ("turn hut", "table"),
    ("pack hut.txt", "hut.txt"),
    ("pack hut.txt", "table"),
  )
  ("--table=table {case.0}", case.1)
}

pub fn with_input(line: Str, input: Str, other: Str) -> Text {
  line.replace("={input}", "={other}").replace(" {input}", " {other}")
}
