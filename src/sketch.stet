// A grid as text, for people to write and read. Layers go from the bottom up, with a blank line
// between them, and rows go from north to south. A cell is `KIND`, `KIND:STATE`, or `.` for air.
import ./directions { Directions }
import ./geometry { Extent, Length, Point }
import ./grid { Block, Grid, air }

pub data Mistake { line: Int, problem: Problem }
pub type Problem = bad_cell(Text) | uneven_row | uneven_layer | no_cells | too_large

pub Mistake is Shown {
  fn text(self) -> Text {
    reason = match @problem {
      :bad_cell(word) => "`{word}` isn't a known KIND or KIND:STATE, with numbers from 0 to 255"
      :uneven_row => "this row isn't as long as the first"
      :uneven_layer => "this layer doesn't have as many rows as the first"
      :no_cells => "there are no cells"
      :too_large => "a side is too long for a grid file"
    }

    "line {@line}: {reason}"
  }
}

pub fn parse_cell(word: Str, table: Directions) -> Block? {
  if word == "." { return air }
  (name, digits) = word.cut(':')
  state = if digits is some(given) { try u8.of(try given.parse_digits(10)) } else { 0 }
  Block { kind: try table.find(name), state }
}

pub fn cell_text(block: Block, table: Directions) -> Text {
  name = table.name(block.kind)
  if block.state != 0 or table.has_codes(block.kind) { "{name}:{block.state}" } else { name }
}

data Row { line: Int, words: Str }

fn split_layers(text: Str) -> List<List<Row>> {
  var layers = List<List<Row>>(), starts_layer = true
  for index, line in text.lines() {
    words = line.cut('#').0
    if line.is_blank() { starts_layer = true }
    if words.is_blank() { continue }
    if starts_layer { layers.push([]) }
    layers[layers.size - 1].push(Row { line: index + 1, words })
    starts_layer = false
  }

  layers
}

fn length(count: Size) -> Length {
  Length.of(count) else fail Mistake { line: 1, problem: :too_large }
}

pub fn parse(text: Str, table: Directions) -> Grid {
  layers = split_layers(text)
  bottom = layers.first() else fail Mistake { line: 1, problem: :no_cells }
  extent = Extent {
    width: length(bottom[0].words.words().count()),
    height: length(layers.size),
    depth: length(bottom.size),
  }

  var bytes = List<u8>()
  for rows in layers {
    if rows.size != extent.depth { fail Mistake { line: rows[0].line, problem: :uneven_layer } }
    var states = List<u8>()
    for row in rows {
      line = row.line
      if row.words.words().count() != extent.width { fail Mistake { line, problem: :uneven_row } }
      for word in row.words.words() {
        block = parse_cell(word, table) else fail Mistake { line, problem: :bad_cell(word) }
        bytes.push(block.kind)
        states.push(block.state)
      }
    }

    bytes.append(states)
  }

  Grid.new(extent, bytes) catch _ { panic("every row and layer was counted") }
}

// Passes on one line at a time, without its newline.
pub fn each_line<E>(cells: Grid, table: Directions, add: fn(Str) fails E) {
  for y in 0..cells.extent.height {
    if y > 0 { add("") }
    add("# y = {y}")
    for z in 0..cells.extent.depth {
      var row = ""
      for x in 0..cells.extent.width {
        block = cells.block(Point { x, y, z })
        if x > 0 { row.push(' ') }
        if block == air { row.push('.') } else { row.add(cell_text(block, table)) }
      }

      add(row)
    }
  }
}
