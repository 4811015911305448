import random

fn any_status(edit rng: random.Rng) -> Status {
  Status { is_wanted: rng.below(2) == 0, is_blocked: rng.below(2) == 0, covers: rng.below(2) == 0 }
}

test "just the parts that were added are found, each with a number of its own" (seed: u64) {
  var rng = random.new(seed)
  page_cells = 1 + rng.below(3 * group_cells)
  rarity = 1 << rng.below(13)
  var parts = Parts.new(page_cells), added = Map<Size, Part>()
  for number in [2, 0, 1] {
    expect not parts.has_page(number)
    var page = Page.new(number * page_cells)
    for cell in number * page_cells..(number + 1) * page_cells {
      if rng.below(rarity) != 0 { continue }
      block = Block { kind: u8(rng.below(256)), state: u8(rng.below(256)) }
      status = any_status(edit rng)
      page.add(cell, block, status)
      added[cell] = Part { cell, number: added.size, block, status }
    }

    parts.add(page)
    expect parts.has_page(number)
  }

  for cell in 0..3 * page_cells { expect parts.find(cell) == added.get(cell) }

  var sweep = Sweep.new()
  for cell in 0..3 * page_cells {
    if rng.below(3) == 0 { expect sweep.find(parts, cell) == added.get(cell) }
  }

  var visited = List<Part>()
  for number in 0..parts.page_count() {
    var walk = Walk.new()
    while walk.next(parts.page(number), proof_only(0)) is some(part) { visited.push(part) }
  }

  expect visited == added.values().sorted_by(part => part.cell)
}
