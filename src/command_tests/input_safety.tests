// No input is ever changed or lost.
import io
import server/scenarios { CommandResult, read_file_bytes, run_command, write_file }
import ./helpers { Link, each_input, link_to, pack, shown, turner, with_input, with_tool }

test "an input is never overwritten" with scenarios {
  with_tool(() => {
    pack("hut", "stone")
    expect turner("pack hut.txt -o {each("./hut.txt", "table")}").exit_code == 2
    expect turner("pack hut.txt -o hut") == CommandResult {}
    pack("map", ".")
    expect turner("turn hut -t left -o hut").exit_code == 2
    for input in ["hut", "map", "table"] {
      expect turner("paste hut map --at 0,0,0 -o {input}").exit_code == 2
    }

    expect shown("map") == "# y = 0\n.\n"
  })
}

test "a link between the output and an input is refused, whichever of them it is" with scenarios {
  with_tool(() => {
    (line, file) = each_input()
    input = file.display()
    before = read_file_bytes(input)
    alias = link_to(file, each(Link.all)).display()
    linked_input = with_input(line, input, alias)
    for arguments in ["{line} -o {alias}", "{linked_input} -o {input}"] {
      refusal = run_command(arguments)
      expect refusal.exit_code == 2 and refusal.stderr.contains("--out is one of the inputs")
      expect read_file_bytes(input) == before
    }
  })
}

test "no input is lost, wherever it's kept and however it's reached" with scenarios {
  with_tool(() => {
    (line, file) = each_input()
    contents = read_file_bytes(file.display()) else panic("it was just made")

    // A save to `out` replaces or removes all of these but the first.
    kept: Path =
      each("elsewhere", "out", ".out.19f79b1921bbcfff.saving~", ".out.19f79b1921bbcfff-16.saving~")
    write_file(kept.display(), contents)
    link: Link? = if each(false, true) { each(Link.all) } else { none }

    // std won't make a hard link to a numbered draft, so test/run.sh tries that.
    if link == :hard and kept.display().contains("-16") { return }
    given = if link is some(kind) { link_to(kept, kind) } else { kept }
    exit_code = run_command("{with_input(line, file.display(), given.display())} -o out").exit_code
    expect io.read(given) == contents
    if kept.display() == "elsewhere" { expect exit_code == 0 }
  })
}

test "a draft that a killed save left isn't taken as an input, since a save would remove it"
    with scenarios {
  with_tool(() => {
    pack("hut", "stone")
    draft: Path = each(".out.19f79b1921bbcfff.saving~", ".out.19f79b1921bbcfff-2.saving~")
    write_file(draft.display(), read_file_bytes("hut") else [])
    given = if each(false, true) { link_to(draft, :symbolic) } else { draft }
    refusal = turner("turn {given.display()} -o out")
    expect read_file_bytes(draft.display()) == read_file_bytes("hut")
    expect refusal.exit_code == 2 and refusal.stderr.contains("rename it")
  })
}
