// A grid file that's read a piece at a time, by several cores at once.
import file_details
import io
import system { FileTime }
import ./geometry { Extent }
import ./grid { Grid }

// What tells one version of a file from the next. A program can put `modified` back, but not
// `changed`, which also moves when the file gets a new name or mode.
data Version { size: Int, modified: FileTime, changed: FileTime }

fn Version.of(file: io.File) -> Version {
  details = file_details.metadata_of(file)
  Version { size: details.size, modified: details.modified, changed: details.changed }
}

// The file's size has been checked against `extent`, so a buffer that's sized by that is never
// larger than the file.
pub type GridFile { file: io.File, when_opened: Version, pub readonly extent: Extent }
  claim @when_opened.size == grid.header_size + 2 * @extent.height * @extent.width * @extent.depth

pub fn open(path: Path) -> GridFile {
  file = io.open(path)
  (when_opened, header) =
    file.fail_if_changed(() => (Version.of(file), file.read_exact(0, grid.header_size)))
  extent = grid.decode_header(header else fail grid.Damage.not_a_grid)
  if grid.byte_count(extent) != when_opened.size - grid.header_size { fail grid.Damage.wrong_size }
  GridFile { file, when_opened, extent }
}

pub fn GridFile.size(self) -> Size { @when_opened.size }

// All that this call has read from the file agrees with `contents`.
pub spec fn GridFile.holds(self, contents: [u8]) -> Bool { io.holds(@file.name, contents) }

pub fn GridFile.read(self, at: Size, edit into: [u8]) {
  claim every contents: List<u8> {
    if succeeds and @holds(contents) {
      every i in 0..into.size { contents.get(at + i) == into[i] }
    }
  }

  if @file.read_at(at, edit into) != into.size { fail @file.error(:changed) }
}

pub fn GridFile.read_all(self) -> Grid {
  var bytes = List.filled(@size() - grid.header_size, u8(0))
  @read(grid.header_size, edit bytes)
  @check_unchanged()
  Grid.new(@extent, bytes) catch _ { panic("its size was checked when it was opened") }
}

// Call this after the last read, and before anything that was read is saved.
pub fn GridFile.check_unchanged(self) {
  if Version.of(@file) != @when_opened { fail @file.error(:changed) }
}

// Reads forward through a file, and makes one call to the system for many short reads.
pub type Window {
  pub readonly source: read GridFile,
  ahead: Size,
  from: Size,
  to: Size,
  bytes: List<u8>,
}

// What it has kept from its earlier reads agrees with `contents`.
pub spec fn Window.has_kept(self, contents: [u8]) -> Bool {
  @to - @from <= @bytes.size and every i in 0..@to - @from { contents.get(@from + i) == @bytes[i] }
}

pub fn GridFile.window(self, ahead: Size) -> Window {
  Window { source: self, ahead, from: 0, to: 0, bytes: [] }
}

// Drops what it has kept, so that one job's proof needn't know about the last.
pub fn Window.forget(edit self) {
  claim every contents: List<u8> { @has_kept(contents) }

  @to = @from
}

// A read of this many bytes is worth a call of its own.
const long_read = 8 * 1024

pub inline fn Window.read(edit self, at: Size, size: Size) -> edit [u8] fails io.Error {
  if at < @from or at + size > @to { @move(at, size) }
  @bytes[at - @from..][..size]
}

fn Window.move(edit self, at: Size, size: Size) {
  require at + size <= @source.size()

  claim if succeeds { @from == at and at + size <= @to }
  claim every contents: List<u8> {
    if succeeds and @source.holds(contents) { @has_kept(contents) }
  }

  filled = if size >= long_read { size } else { min(max(size, @ahead), @source.size() - at) }
  @bytes.grow_to(filled, 0)
  (@from, @to) = (at, at)
  @source.read(at, edit @bytes[..filled])
  @to = at + filled
}
