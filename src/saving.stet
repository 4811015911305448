// Saves a command's output, and prints its list.
import cli
import file_trees
import io
import system
import ./directions { Directions }
import ./draft { Draft }
import ./grid { Grid }
import ./input_files { InputFiles }
import ./listing { Listing }

// How far a save had come when something failed.
type Stage = maybe_replaced | replaced | synced

// Something failed once the output had been replaced, or may have been.
pub type Unfinished { out: Text, stage: Stage, has_list: Bool, cause: io.Error }

// Once the output is synced, only its list can fail.
table news(stage: Stage, has_list: Bool) -> Str {
  :maybe_replaced | false => "may have been saved"
  :maybe_replaced | true  => "may have been saved, and the list is incomplete"
  :replaced       | false => "was saved, but a power cut may undo that"
  :replaced       | true  => "was saved, but a power cut may undo that, and the list is incomplete"
  :synced         | _     => "was saved, but the list is incomplete"
}

pub Unfinished is Shown {
  fn text(self) -> LogLine {
    "{system.unquoted_line(@out)} {system.unquoted_line(news(@stage, @has_list))}: {@cause}"
  }
}

// Replaces `out` in one step, and never if it's one of the inputs.
fn save<R: Owned>(
  out: cli.File,
  size: Size,
  inputs: InputFiles,
  fill: fn(Draft) -> R fails io.Error,
) -> R {
  claim before draft.save(path) {
    path == out.path()
      and every input in inputs.all() { io.is_same_file(input.path(), out.path()) returned false }
  }

  for input in inputs.all() {
    if io.is_same_file(input.path(), out.path()) {
      fail cli.invalid("turner", "--out is one of the inputs")
    }

    // A save removes the drafts that killed ones left.
    if leads_to_draft(input) {
      fail cli.invalid("turner", "an input is named like an unfinished save, so rename it first")
    }
  }

  draft.save(out.path(), size, fill) catch draft.LateFailure(late) {
    stage: Stage = if late.is_surely_saved { :replaced } else { :maybe_replaced }
    fail Unfinished { out: out.text(), stage, has_list: false, cause: late.cause }
  }
}

// Saves, and then prints the list that `fill` returned.
pub fn save_and_list(
  out: cli.File,
  size: Size,
  inputs: InputFiles,
  table: Directions,
  fill: fn(Draft) -> Listing fails io.Error,
) {
  listed = save(out, size, inputs, fill) catch Unfinished(late) {
    fail Unfinished { ..late, has_list: true }
  }

  io.with_stdout(add => listed.write(table, add)) catch cause {
    fail Unfinished { out: out.text(), stage: :synced, has_list: true, cause }
  }
}

// Goes by the file's own name, whatever links lead to it. A pipe has no name to lose.
fn leads_to_draft(input: cli.File) -> Bool {
  path = io.real_path(input.path()) catch io.Error { reason: :missing, .. } { return false }
  file_trees.is_unfinished((path.cut_last('/').1 else path[..]).bytes)
}

pub fn save_grid(out: cli.File, cells: Grid, inputs: InputFiles) {
  save(out, grid.header_size + cells.bytes.size, inputs, new => {
    new.write(0, grid.encode_header(cells.extent))
    new.write(grid.header_size, cells.bytes)
  })
}
