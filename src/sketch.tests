import ./samples { demo_table, noise }

fn shown(cells: Grid) -> Text {
  var text = ""
  each_line(cells, demo_table(), line => text.add("{line}\n"))
  text
}

test "cells go by name or number, and comments are skipped" {
  cells = parse("\nstone 53\n# a note\n.  log:17 # another\n\n\n99:3 air\nair:1 .", demo_table())
  expect cells.extent == Extent { width: 2, height: 2, depth: 2 }
  expect shown(cells) == "# y = 0\nstone stairs:0\n. log:17\n\n# y = 1\n99:3 .\nair:1 .\n"
}

type Short = Int where 1 <= it <= 5

test "what's shown reads back" (width: Short, height: Short, depth: Short, seed: u64) {
  cells = noise(Extent { width, height, depth }, seed)
  expect parse(shown(cells), demo_table()) == cells
}

test "a mistake is reported with its line" {
  table = demo_table()
  expect parse("# nothing", table) fails Mistake { line: 1, problem: :no_cells }
  expect parse(". .\n.", table) fails Mistake { line: 2, problem: :uneven_row }
  expect parse(".\n\n.\n.", table) fails Mistake { line: 3, problem: :uneven_layer }
  word = each("stome", "256", "stone:256", "stone:", "-1")
  expect parse(word, table) fails Mistake { line: 1, problem: :bad_cell(word) }
}
