import sockets { FakeSignals, Signals }
import system { FakeDisk, Fs }
import unix { FileControl }

with Fs, Disk, FileInfo, FileControl = FakeDisk.new(), Signals = FakeSignals.new()

test "one byte among zeros is saved, wherever it is" {
  size = 3 * hole_size + 300
  place = each(0, 255, 256, hole_size - 1, hole_size, 2 * hole_size + 17, 3 * hole_size, size - 1)
  cut = each(0, 16, hole_size)
  var bytes = List.filled(size, u8(0))
  bytes[place] = 1
  save("new", size, draft => {
    draft.write(cut, bytes[cut..])
    draft.write(0, bytes[..cut])
  })

  expect io.read("new") == bytes
}

test "zeros aren't written, unless they overwrite something" {
  zeros = List.filled(4 * hole_size, u8(0))
  save("new", zeros.size, draft => {
    draft.write(0, zeros)
    draft.write(5, "a")
    draft.overwrite(5, [0])
  })

  expect io.read("new") == zeros
  expect Disk.write_at.calls.size == 2
}

test "a failure leaves the old file, and no draft" {
  io.save("map", "old")
  Fs.free_bytes = 10
  expect save("map", 100, draft => draft.write(0, "a".repeat(100))) fails io.Error {
    reason: :full,
    ..,
  }

  expect io.list_names(".") == ["map"] and io.read_text("map") == "old"
}

test "a flush that fails fails the save" {
  io.save("map", "old")
  Fs.failing_syncs = 1
  expect save("map", 3, draft => {
    draft.write(0, "new")
    _ = tasks.sleep(1s)
  }) fails io.Error { reason: :other, .. }

  expect io.read_text("map") == "old"
}

test "a power cut keeps what was written after the last flush" {
  save("map", 2, draft => {
    draft.write(0, "a")
    _ = tasks.sleep(flush_interval)
    draft.write(1, "b")
  })

  Disk.restart(each(0..10))
  expect io.read_text("map") == "ab"
}

test "a link is followed, and the file keeps its mode" {
  io.save("map", "old")
  file_details.chmod("map", 0o640)
  file_details.make_symlink("map", "link")
  save("link", 3, draft => draft.write(0, "new"))
  expect io.read_text("map") == "new"
  expect file_details.metadata("map", follow: false)?.mode == 0o640
}

test "a new file has the usual mode" {
  save("new", 1, _ => {})
  expect file_details.metadata("new", follow: false)?.mode == 0o644
}

test "the only device that can be saved to is /dev/null" {
  save("/dev/null", 1, draft => draft.write(0, "a"))
  expect save("/dev/other", 1, _ => {}) fails io.Error { reason: :invalid, .. }
}

// Opens drafts of `map`, as that many saves at once would. Dropping one is like killing its save.
fn begin_saves(count: Size) -> List<OpenFile> {
  :ok(folder) = FileInfo.open_parent("map", :manage) else panic("the fake disk is sound")
  var drafts = List<OpenFile>()
  for _ in 0..count {
    :ok(handle) = Disk.draft(folder, "map", :writable, 0o666) else panic("the fake disk is sound")
    drafts.push(handle)
  }

  drafts
}

test "a save removes the drafts of all the killed ones, whether or not it succeeds" {
  io.save("map", "old")
  killed = each(1, 2, 4, 16)
  _ = begin_saves(killed)
  expect io.list_names(".").size == 1 + killed

  is_abandoned = each(false, true)
  save("map", 3, draft => if is_abandoned {
    fail Abandoned {}
  } else {
    draft.write(0, "new")
  }) catch Abandoned(_) {}

  expect io.list_names(".") == ["map"]
  expect io.read_text("map") == if is_abandoned { "old" } else { "new" }
}

test "a save removes the draft of one that was still dying when it began" {
  var dying = begin_saves(2)
  save("map", 1, _ => dying.clear())
  expect io.list_names(".") == ["map"]
}

test "a save leaves alone the draft of one that's still at work" {
  save("map", 4, outer => {
    outer.write(0, "la")
    save("map", 5, inner => inner.write(0, "first"))
    expect io.read_text("map") == "first"
    outer.write(2, "st")
  })

  expect io.list_names(".") == ["map"] and io.read_text("map") == "last"
}

test "a long write is made in pieces, each in its place" {
  bytes = List.filled_by(2 * longest_write + hole_size + 300, at => u8(1 + at % 251))
  save("new", 16 + bytes.size, draft => draft.write(16, bytes))
  expect io.read("new")[16..] == bytes and Disk.write_at.calls.size == 3
}
