test "a right turn takes the north-west corner to the north-east" {
  right = Orientation.of([:right])
  extent = Extent { width: 5, height: 2, depth: 3 }
  expect right.extent(extent) == Extent { width: 3, height: 2, depth: 5 }
  expect right.place(Point { x: 0, y: 1, z: 0 }, extent) == Point { x: 2, y: 1, z: 0 }
  expect right.side(:north) == :east
  expect right.side(:up) == :up
}

test "mirror-x swaps east and west, and mirror-z north and south" {
  expect Side.all.map(side => Orientation.of([:mirror_x]).side(side))
    == [:north, :west, :south, :east, :up, :down]
  expect Side.all.map(side => Orientation.of([:mirror_z]).side(side))
    == [:south, :east, :north, :west, :up, :down]
}

test "two mirrors make a turn" {
  expect Orientation.of([:mirror_x, :mirror_z]) == Orientation.of([:half])
  expect Orientation.of([:mirror_x, :right, :mirror_x]) == Orientation.of([:left])
}
