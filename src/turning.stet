// Turns and mirrors a whole building.
import ./directions { Directions }
import ./draft { Draft }
import ./geometry { Extent, Orientation, Point, Region, Span, Step }
import ./grid
import ./grid_file { GridFile }
import ./jobs
import ./listing { Listing, Note }
import ./sizes { Sizes }
import ./slab { Slab }
import ./traits { Traits }

// Writes the turned building, and lists the blocks whose codes couldn't be rewritten.
pub fn write_turned(
  building: GridFile,
  out: Draft,
  orientation: Orientation,
  table: Directions,
  sizes: Sizes = Sizes {},
) -> Listing {
  known = Traits.new(table, orientation)
  extent = orientation.extent(building.extent)
  batches = Span { from: 0, to: extent.height }.pieces(slab.batch_height(extent, sizes))
  out.write(0, grid.encode_header(extent))
  notes = jobs.map(
    batches.size,
    () => Slab.new(building, orientation, sizes),
    (edit turned, job) => write_batch(edit turned, batches[job], known, out),
  )

  building.check_unchanged()
  Listing { notes, region: Region { at: Point { x: 0, y: 0, z: 0 }, extent }, map: extent }
}

fn write_batch(edit turned: Slab, batch: Span, known: Traits, out: Draft) -> List<Note> {
  require turned.planes_per_layer == 2

  // It writes just these layers, with each block where the formulas put it, and its new code.
  spec was = old turned
  spec extent = was.orientation.extent(was.before)
  claim if succeeds { Draft.write.calls.size == 1 }
  claim before Draft.write(_, at, bytes) {
    at == grid.header_size + extent.number(0, 2 * batch.from, 0)
      and bytes.size == extent.number(0, 2 * batch.size(), 0)
      and every contents: List<u8> {
        every cell: Point {
          if was.window.source.holds(contents) and extent.has(cell) and batch.has(cell.y) {
            block = known.recoded(
              grid.block_in(contents, was.before, was.orientation.origin(cell, was.before))
            )
            (bytes.get(extent.number(cell.x, 2 * (cell.y - batch.from), cell.z)) else 0)
                == block.kind
              and (bytes.get(extent.number(cell.x, 2 * (cell.y - batch.from) + 1, cell.z)) else 0)
                == block.state
          }
        }
      }
  }

  var flawed = List<Note>()
  turned.load(batch)
  turned.recode(known, (cell, block) => {
    flaw = known.flaw(block) else panic("a code with no new form has a flaw")
    flawed.push(Note { reason: :flawed(flaw), cell, block })
  })

  out.write(grid.layer_offset(turned.orientation.extent(turned.before), batch.from), turned.bytes)
  flawed
}

// Each block of the file `after` is the one that the formulas take from `before`, with its new
// code.
spec fn is_turned(
  before: [u8],
  after: [u8],
  extent: Extent,
  orientation: Orientation,
  table: Directions,
) -> Bool {
  every cell: Point {
    if orientation.extent(extent).has(cell) {
      table.rewrites(
        grid.block_in(before, extent, orientation.origin(cell, extent)),
        grid.block_in(after, orientation.extent(extent), cell),
        orientation,
      )
    }
  }
}

pub proof fn four_quarter_turns_restore_every_block(
  table: Directions,
  step: Step,
  extent: Extent,
  files: [List<u8>],
) {
  spec turn = Orientation {}.then(step)
  spec across = turn.extent(extent)

  require step is :right | :left, files.size == 5
  require is_turned(files[0], files[1], extent, turn, table),
    is_turned(files[1], files[2], across, turn, table)
  require is_turned(files[2], files[3], extent, turn, table),
    is_turned(files[3], files[4], across, turn, table)

  claim every cell: Point {
    if extent.has(cell) {
      grid.block_in(files[4], extent, cell) == grid.block_in(files[0], extent, cell)
    }
  } by {
    third = turn.origin(cell, across)
    second = turn.origin(third, extent)
    first = turn.origin(second, across)
    directions.four_quarter_turns_restore(
      table,
      step,
      grid.block_in(files[0], extent, cell),
      grid.block_in(files[1], across, first),
      grid.block_in(files[2], extent, second),
      grid.block_in(files[3], across, third),
      grid.block_in(files[4], extent, cell),
    )
  }
}
