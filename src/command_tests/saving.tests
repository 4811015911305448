// The output is replaced in one step, and a failure's message says whether it was.
import file_details
import io
import system { Disk, Stdout }
import unix
import server/scenarios {
  CommandResult, check_all_or_nothing, check_concurrent, read_file_bytes, run_command, write_file,
}
import ./helpers { Link, link_to, pack, shown, turner, with_tool }

// Each of these saves to `new`, which holds "old", and all but the first have a list.
fn each_save() -> Text {
  pack("hut", "stairs:9")
  write_file("new", "old")
  box = "hut --from 0,0,0 --to 0,0,0"
  line = each(
    "pack hut.txt",
    "turn hut -t right",
    "paste hut hut --at 1,0,0",
    "copy {box}",
    "erase {box}",
  )
  "{line} -o new --table table"
}

fn expect_true_report(line: Str, outcome: CommandResult) {
  if read_file_bytes("new") == "old".bytes {
    expect outcome.exit_code == 3 and not outcome.stderr.contains("was saved")
  } else if outcome.exit_code != 0 {
    expect outcome.exit_code == 3 and outcome.stderr.starts_with("turner: new was saved, but ")
    expect outcome.stderr.contains("the list is incomplete") == not line.starts_with("pack")
  }
}

test "a link to another file is followed, and stays a link" with scenarios {
  with_tool(() => {
    pack("hut", "stone")
    pack("target", "grass")
    alias = link_to("target", each(Link.symbolic, :chained))
    expect turner("turn hut -o {alias.display()}").exit_code == 0
    expect shown("target") == shown("hut")
    expect file_details.link_target("alias") succeeds
  })
}

test "two commands that save to one output at once both succeed" with scenarios {
  with_tool(() => {
    pack("hut", "stairs:0")
    check_concurrent(
      "turn hut -t left -o new --table table",
      "turn hut -t right -o new --table table",
    )
  })
}

test "whatever fails, the output is the old file or the new one" with scenarios {
  with_tool(() => {
    pack("hut", "stone")
    write_file("hut.txt", "planks planks")
    check_all_or_nothing("pack hut.txt -o hut --table table", reads: ["show hut --table table"])
  })
}

test "whatever fails, a paste leaves the old map or the new one" with scenarios {
  with_tool(() => {
    pack("hut", "stairs:0")
    pack("map", ". stone")
    pack("new", "grass")
    check_all_or_nothing("paste hut map --at 0,0,0 -t left -o new --table table")
  })
}

test "whichever sync fails, the message says whether the output was replaced" with scenarios {
  with_tool(() => {
    line = each_save()
    scenarios.set_disk_fault(:error_after(each(0..8)), optional: true)
    expect_true_report(line, run_command(line))
  })
}

test "if the list can't be printed, the message says that the output was saved" with scenarios {
  with_tool(() => {
    line = each_save()
    if line.starts_with("pack") { return }
    Stdout.flush.answer_next(:failed(each(:full, :other)))
    outcome = run_command(line)
    expect outcome.exit_code == 3
    expect_true_report(line, outcome)
  })
}

test "if the disk's last answer is lost, the message says that the output may have been saved"
    with scenarios {
  with_tool(() => {
    line = each_save()
    Disk.publish.answer_next(each(:timed_out, :malformed, :failed(:other)))
    outcome = run_command(line)
    expect outcome.exit_code == 3 and outcome.stderr.starts_with("turner: new may have been saved")
  })
}

test "whenever a signal comes, it ends a save, and leaves the old output or the new one alone"
    with scenarios {
  with_tool(() => {
    line = each_save()
    names = io.list_names(".")
    expect run_command(line).exit_code == 0
    whole = read_file_bytes("new")
    stop: unix.SignalKind = each(:int, :term, :hup)
    for ms in 0..1000 {
      write_file("new", "old")
      process = scenarios.start_command(line)
      if process.wait_for_exit(Duration.from_ms(ms)) is not none { return }
      process.signal(stop)
      exit_code = process.wait_for_exit(1s)
      expect io.list_names(".") == names and process.stderr() == ""
      if read_file_bytes("new") == whole {
        expect exit_code == Int(stop.exit_code()) or exit_code == 0
      } else {
        expect exit_code == Int(stop.exit_code()) and read_file_bytes("new") == "old".bytes
      }
    }

    panic("a small save takes less than a second")
  })
}
