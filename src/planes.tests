import ./geometry { Extent, Point }
import ./samples

fn check(width: Length, depth: Length, orientation: Orientation) {
  extent = Extent { width, height: 1, depth }
  from = samples.noise(extent, 1).bytes[..width * depth]
  new_width = orientation.extent(extent).width
  var expected = List.filled(from.size, u8(0))
  for at, byte in from {
    place = orientation.place(Point { x: at % width, y: 0, z: at / width }, extent)
    expected[place.z * new_width + place.x] = byte
  }

  var to = List.filled(from.size, u8(0))
  orient(from, 0, edit to, width, depth, orientation)
  expect to == expected

  to.fill(0)
  cut = depth / 3
  if cut > 0 {
    orient(from[..cut * width], 0, edit to, width, depth, orientation)
  }

  orient(from[cut * width..], cut, edit to, width, depth, orientation)
  expect to == expected
}

test "each byte goes to its place, on both sides of a tile's and a band's size" {
  orientation = Orientation {
    swaps_axes: each(false, true),
    flips_x: each(false, true),
    flips_z: each(false, true),
  }

  for width in [1, 15, 16, 17, 32, 33, 65] {
    for depth in [1, 31, 32, 33, 128, 129] { check(width, depth, orientation) }
  }
}

type Modest = Int where 1 <= it <= 200

test "each byte goes to its place, at any size" (
  width: Modest,
  depth: Modest,
  orientation: Orientation,
) {
  check(width, depth, orientation)
}
