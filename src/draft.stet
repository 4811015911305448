// Replaces a file in one step, as `io.save_with` does. But the new file can be written in any order
// and from several cores, its zeros are left as holes, and the disk starts on it at once.
import file_details
import io
import sockets { SignalQueue }
import system { Disk, OpenFile }
import tasks
import unix { FileInfo }
import ./stopping

// `file` is none for /dev/null.
pub type Draft { file: io.File? }

// A failure that came too late to keep the old file for sure.
pub data LateFailure { is_surely_saved: Bool, cause: io.Error }

// The new file has `size` bytes, which are zeros wherever `fill` writes nothing. After any failure
// but a LateFailure, the old file stays. A signal that ends the program leaves no draft.
pub fn save<R: Owned, E>(path: Path, size: Size, fill: fn(Draft) -> R fails E | io.Error) -> R {
  if io.stat(path) is some(stat) and stat.kind is :char_device {
    check_replaceable(path)
    return fill(Draft { file: none })
  }

  stopping.holding_signals(signals => replace_file(path, size, signals, fill))
}

fn replace_file<R: Owned, E>(
  path: Path,
  size: Size,
  signals: SignalQueue,
  fill: fn(Draft) -> R fails E | io.Error,
) -> R {
  check_replaceable(path)
  target = file_details.resolve_link(path)
  name = target.name() else fail io.error(path, :invalid)
  folder = match FileInfo.open_parent(target, :manage) {
    :ok(handle) => handle
    :failed(reason) => fail io.error(path, reason)
  }

  draft = match Disk.draft(folder, name.bytes, :writable, 0o666) {
    :ok(handle) => Draft { file: io.File.of(handle, path.display()) }
    :failed(reason) => fail io.error(path, reason)
  }

  file = draft.file else panic("it was just made")
  result = {
    file.resize(size)
    filled = stopping.cut_short(
      signals,
      () => abandon(file, folder, name.bytes),
      () => {
        written = tasks.cancel_when(() => fill(draft), () => keep_flushing(file))
        file.sync()
        written
      },
    )

    publish(file)
    filled
  } catch failure {
    discard(file, folder, name.bytes)
    fail failure
  }

  remove_strays(folder, name.bytes)
  io.sync_parent(target) catch cause { fail LateFailure { is_surely_saved: true, cause } }
  result
}

fn discard(file: io.File, folder: OpenFile, name: [u8]) {
  _ = Disk.unlink(file.handle)  // If it stays, it's a stray for a later save.
  remove_strays(folder, name)
}

// The program can't end during a flush, so this leaves that nothing more to write.
fn abandon(file: io.File, folder: OpenFile, name: [u8]) {
  discard(file, folder, name)
  file.resize(0) catch _ {}
}

// A draft has a later name than this only if that many were open at once.
const names_to_clear = 16

// Removes the drafts that killed saves left. A new draft takes the first of a file's hidden names
// that no process holds, and replaces what's there. So opening many at once clears their names,
// with no need for the right to list or edit the folder.
//
// A killed process holds its name until its last flush ends, which is why this comes last.
fn remove_strays(folder: OpenFile, name: [u8]) {
  var drafts = List<OpenFile>()
  for _ in 0..names_to_clear {
    :ok(handle) = Disk.draft(folder, name, :any_file, 0o600) else break
    drafts.push(handle)
  }

  for handle in drafts { _ = Disk.unlink(handle) }
}

data Abandoned {}

// `io.save_with` has the rules for what may be replaced, such as no device but /dev/null. So this
// begins a save, and gives it up.
fn check_replaceable(path: Path) {
  io.save_with(path, _ => fail Abandoned {}) catch Abandoned(_) {}
}

const flush_interval = 2ms

// Keeps the disk busy, so that the last sync has little left to do. A flush is never abandoned, or
// the last sync could take its answer for its own.
fn keep_flushing(file: io.File) {
  var pause = flush_interval
  while tasks.sleep(pause) is :woke {
    started = Clock.monotonic()

    // After a failure here, every later write and sync of the file fails too, and reports it.
    tasks.uncanceled(forever, () => file.sync()) catch _ {}
    pause = max(flush_interval - (Clock.monotonic() - started), 0s)
  }
}

fn publish(file: io.File) {
  cause = match Disk.publish(file.handle, false, false) {
    :done => return
    :failed(:other) | :malformed => file.error(:other)
    :timed_out => file.error(:busy)
    :failed(reason) => fail file.error(reason)
    :canceled => fail file.error(:canceled)
  }

  fail LateFailure { is_surely_saved: false, cause }
}

// A hole splits a write to the disk in two, which costs about as much as writing 64 KB.
const hole_size = 128 * 1024

// No signal is seen during a write, and a slow disk can hold one up.
const longest_write = 16 * 1024 * 1024

// Writes to a part of the file that hasn't been written yet, so zeros can be skipped.
pub fn Draft.write(self, at: Size, bytes: [u8]) {
  // What it writes is a part of `bytes`, in its place, and what it skips is zeros.
  claim before Draft.overwrite(_, place, part) { appears_at(bytes, part, place - at) }
  claim if succeeds {
    every i in 0..bytes.size { bytes[i] == 0 or has_written(at + i) }
  }

  var unwritten: Size = 0, start: Size = 0
  while start < bytes.size {
    invariant every i in 0..unwritten { bytes[i] == 0 or has_written(at + i) }

    end = min(start + hole_size - (at + start) % hole_size, bytes.size)
    if is_zero(bytes[start..end]) {
      @overwrite(at + unwritten, bytes[unwritten..start])
      unwritten = end
    } else if end - unwritten >= longest_write {
      @overwrite(at + unwritten, bytes[unwritten..end])
      unwritten = end
      _ = tasks.yield_now()
    }

    start = end
  }

  @overwrite(at + unwritten, bytes[unwritten..])
}

spec fn has_written(offset: Int) -> Bool {
  any Draft.overwrite(_, at, bytes) returned _ { at <= offset < at + bytes.size }
}

pub fn Draft.overwrite(self, at: Size, bytes: [u8]) {
  claim if succeeds and @file is not none and bytes.size > 0 {
    any io.File.write_at(_, place, part) returned _ { place == at and part == bytes }
  }

  if @file is some(file) and not bytes.is_empty() { file.write_at(at, bytes) }
}

simd fn is_zero(bytes: [u8]) -> Bool {
  claim result == bytes.all(byte => byte == 0)

  for at in 0..bytes.size - 255 by 256 {
    var bits: u8 = 0
    for byte in bytes[at..at + 256] { bits |= byte }
    if bits != 0 { return false }
  }

  bytes[bytes.size / 256 * 256..].all(byte => byte == 0)
}
