const extent = Extent { width: 3, height: 2, depth: 1 }

test "a layer has its kinds and then its states" {
  var grid = Grid.new(extent, List.filled_by(12, at => u8(at)))
  expect grid.block(Point { x: 2, y: 0, z: 0 }) == Block { kind: 2, state: 5 }
  grid.put(Point { x: 1, y: 1, z: 0 }, Block { kind: 70, state: 71 })
  expect grid.bytes == [0, 1, 2, 3, 4, 5, 6, 70, 8, 9, 71, 11]
}

test "a header reads back" {
  header = encode_header(extent)
  expect header == ['B', 'L', 'K', '1', 3, 0, 0, 0, 2, 0, 0, 0, 1, 0, 0, 0]
  expect decode_header(header) == extent
}

test "a damaged file is refused" {
  expect decode_header("BLK1") fails :not_a_grid
  expect decode_header("BLK2aaaabbbbcccc") fails :not_a_grid
  expect decode_header(concat(["BLK1aaaabbbb", List.filled(4, u8(0))])) fails :empty_side
  expect Grid.new(extent, List.filled(each(0, 11, 13), u8(0))) fails :wrong_size
}

test "a size that wraps around to 0 in 64 bits is refused" {
  expect Grid.new(Extent { width: 1 << 31, height: 1 << 31, depth: 1 << 31 }, []) fails :wrong_size
}
