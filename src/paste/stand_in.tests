import ../samples { demo_table }

test "a stand-in goes by name or number, and has just the two bytes that were given" {
  table = demo_table()
  expect parse("planks", table).block == Block { kind: 5 }
  expect parse("stairs", table).block == Block { kind: 53 }
  expect parse("53:18", table).block == Block { kind: 53, state: 18 }
  expect parse("stone:201", table).block == Block { kind: 1, state: 201 }
  expect parse("99:7", table).block == Block { kind: 99, state: 7 }
  expect parse("spiral_tile:2", table).block == Block { kind: 235, state: 2 }
}

test "a block that can't stand in is refused" {
  table = demo_table()
  for word in ["marble", "", "all", "256", "stone:256", "stone:", "stone stone"] {
    expect parse(word, table) fails Unusable.not_a_block
  }

  for word in [".", "air", "0", "air:5"] { expect parse(word, table) fails Unusable.air }
  for word in ["stairs:9", "stairs:25", "door:4"] {
    expect parse(word, table) fails Unusable.unknown_code
  }

  for word in ["door", "door:24", "bed:3", "pillar:1", "desk:4"] {
    expect parse(word, table) fails Unusable.joined
  }
}

test "a code with no join can stand in, though its kind's other codes have them" {
  table = directions.parse("kind 81 cactus\n0 joins:up\n1 joins:down\n2 +short")
  expect parse("cactus:2", table).block == Block { kind: 81, state: 2 }
  expect parse("cactus:1", table) fails Unusable.joined
}
