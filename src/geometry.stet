// Positions, compass headings, and the eight ways that a building can be turned and mirrored.
// x grows to the east, y upward and z to the south.

pub data Point { x: Int, y: Int, z: Int }

pub Point is Shown {
  fn text(self) -> Text { "{@x},{@y},{@z}" }
}

pub fn Point.plus(self, other: Point) -> Point {
  Point { x: @x + other.x, y: @y + other.y, z: @z + other.z }
}

pub fn Point.minus(self, other: Point) -> Point {
  Point { x: @x - other.x, y: @y - other.y, z: @z - other.z }
}

// A grid file has 32 bits for each side.
pub type Length = Int where 1 <= it < 1 << 32

pub data Extent { width: Length, height: Length, depth: Length }

pub Extent is Shown {
  fn text(self) -> Text { "{@width} x {@height} x {@depth}" }
}

pub fn Extent.has(self, point: Point) -> Bool {
  0 <= point.x < @width and 0 <= point.y < @height and 0 <= point.z < @depth
}

// The number of cells in a layer.
pub fn Extent.area(self) -> Size { @width * @depth }

// Cells are numbered by layer, then by row, and then from west to east.
pub fn Extent.index(self, point: Point) -> Size {
  require @has(point)

  (point.y * @depth + point.z) * @width + point.x
}

// What `index` gives, for any number of layers. Files and slabs count a plane as a layer.
pub spec fn Extent.number(self, x: Int, layer: Int, z: Int) -> Int {
  (layer * @depth + z) * @width + x
}

pub proof fn numbers_rise(
  extent: Extent,
  x: Int,
  layer: Int,
  z: Int,
  other_x: Int,
  other_layer: Int,
  other_z: Int,
) {
  require 0 <= x < extent.width, 0 <= z < extent.depth
  require 0 <= other_x < extent.width, 0 <= other_z < extent.depth

  claim (extent.number(x, layer, z) < extent.number(other_x, other_layer, other_z))
    == (layer < other_layer
      or (layer == other_layer and (z < other_z or (z == other_z and x < other_x))))
}

pub proof fn numbers_differ(extent: Extent, a: Point, b: Point) {
  claim if 0 <= a.x < extent.width
      and 0 <= a.z < extent.depth
      and 0 <= b.x < extent.width
      and 0 <= b.z < extent.depth
      and extent.number(a.x, a.y, a.z) == extent.number(b.x, b.y, b.z) {
    a == b
  }
}

pub fn Extent.point(self, index: Size) -> Point {
  claim 0 <= result.x < @width and 0 <= result.y and 0 <= result.z < @depth
  claim @number(result.x, result.y, result.z) == index

  row = index / @width
  Point { x: index % @width, y: row / @depth, z: row % @depth }
}

// Whether it's one of the `size` cells of a row from `start` eastward.
pub spec fn is_in_run(cell: Point, start: Point, size: Int) -> Bool {
  cell.y == start.y and cell.z == start.z and start.x <= cell.x < start.x + size
}

// A box of a grid's cells. `at` is its lowest north-west one.
pub data Region { at: Point, extent: Extent }

// Both corners are in it, and on each axis either may be the lower one.
pub fn Region.between(a: Point, b: Point) -> Region {
  claim every point: Point {
    result.has(point)
      == ((a.x <= point.x <= b.x or b.x <= point.x <= a.x)
        and (a.y <= point.y <= b.y or b.y <= point.y <= a.y)
        and (a.z <= point.z <= b.z or b.z <= point.z <= a.z))
  }

  Region {
    at: Point { x: min(a.x, b.x), y: min(a.y, b.y), z: min(a.z, b.z) },
    extent: Extent {
      width: (a.x - b.x).abs() + 1,
      height: (a.y - b.y).abs() + 1,
      depth: (a.z - b.z).abs() + 1,
    },
  }
}

pub fn Region.has(self, point: Point) -> Bool {
  @at.x <= point.x <= @at.x + (@extent.width - 1)
    and @at.y <= point.y <= @at.y + (@extent.height - 1)
    and @at.z <= point.z <= @at.z + (@extent.depth - 1)
}

pub fn Region.is_in(self, grid: Extent) -> Bool {
  0 <= @at.x <= grid.width - @extent.width
    and 0 <= @at.y <= grid.height - @extent.height
    and 0 <= @at.z <= grid.depth - @extent.depth
}

// It's in the grid, and has all of `inner` and each of the grid's cells that touches that.
pub spec fn Region.surrounds(self, inner: Region, grid: Extent) -> Bool {
  @is_in(grid)
    and @at.x <= max(inner.at.x - 1, 0)
    and @at.y <= max(inner.at.y - 1, 0)
    and @at.z <= max(inner.at.z - 1, 0)
    and @at.x + @extent.width >= min(inner.at.x + inner.extent.width + 1, grid.width)
    and @at.y + @extent.height >= min(inner.at.y + inner.extent.height + 1, grid.height)
    and @at.z + @extent.depth >= min(inner.at.z + inner.extent.depth + 1, grid.depth)
}

// Adds a cell on each side, except where the grid ends.
pub fn Region.with_margin(self, grid: Extent) -> Region {
  require @is_in(grid)

  claim result.surrounds(self, grid)

  Region.between(
    Point { x: max(@at.x - 1, 0), y: max(@at.y - 1, 0), z: max(@at.z - 1, 0) },
    Point {
      x: min(@at.x + @extent.width, grid.width - 1),
      y: min(@at.y + @extent.height, grid.height - 1),
      z: min(@at.z + @extent.depth, grid.depth - 1),
    },
  )
}

// The numbers in `from..to`.
pub data Span { from: Size, to: Size } where from <= to

pub fn Span.size(self) -> Size { @to - @from }
pub fn Span.has(self, at: Int) -> Bool { @from <= at < @to }

// 1 if it has this number, and otherwise 0.
pub spec fn Span.times(self, at: Int) -> Int {
  if @from <= at < @to { 1 } else { 0 }
}

// Cuts it into pieces of `step`, of which the last may be shorter.
pub fn Span.pieces(self, step: Size) -> List<Span> {
  require step > 0

  // Each of its numbers is in just one piece, and no other number is in any.
  claim every at: Int { result.sum(piece => piece.times(at)) == @times(at) }
  claim @from + result.size * step >= @to
  claim every i, piece in result {
    piece.from == @from + i * step
      and piece.from < piece.to
      and piece.to == min(piece.from + step, @to)
  }

  var pieces = List<Span>(), from = @from
  while from < @to {
    invariant from == min(@from + pieces.size * step, @to)
    invariant every at: Int {
      pieces.sum(piece => piece.times(at)) == if @from <= at < from { 1 } else { 0 }
    }

    to = from + min(step, @to - from)
    pieces.push(Span { from, to })
    from = to
  }

  pieces
}

// Sixteenths of a circle, clockwise from north, which is how finely a sign can be turned.
pub type Heading = Int where 0 <= it < 16

// The six faces of a cell.
pub table Side | x: Int | y: Int | z: Int | heading: Heading? {
  north        | 0      | 0      | -1     | 0
  east         | 1      | 0      | 0      | 4
  south        | 0      | 0      | 1      | 8
  west         | -1     | 0      | 0      | 12
  up           | 0      | 1      | 0      | none
  down         | 0      | -1     | 0      | none
}

pub fn Side.offset(self) -> Point { Point { x: @x, y: @y, z: @z } }

pub fn Side.opposite(self) -> Side {
  claim result.x == -@x and result.y == -@y and result.z == -@z

  match self {
    :north => :south
    :east => :west
    :south => :north
    :west => :east
    :up => :down
    :down => :up
  }
}

// One link in a chain of turns. `right` is clockwise as seen from above, and `mirror_x` swaps east
// and west.
pub type Step = right | left | half | mirror_x | mirror_z

// What a whole chain of steps comes to: x and z may trade places, and then each may be reversed.
pub data Orientation { swaps_axes: Bool = false, flips_x: Bool = false, flips_z: Bool = false }

pub fn Orientation.then(self, step: Step) -> Orientation {
  match step {
    :right => Orientation { swaps_axes: not @swaps_axes, flips_x: not @flips_z, flips_z: @flips_x }
    :left => Orientation { swaps_axes: not @swaps_axes, flips_x: @flips_z, flips_z: not @flips_x }
    :half => Orientation { ..self, flips_x: not @flips_x, flips_z: not @flips_z }
    :mirror_x => Orientation { ..self, flips_x: not @flips_x }
    :mirror_z => Orientation { ..self, flips_z: not @flips_z }
  }
}

pub fn Orientation.of(steps: [Step]) -> Orientation {
  claim result == chain(steps)

  var orientation = Orientation {}
  for at, step in steps {
    invariant orientation == chain(steps[..at])

    orientation = orientation.then(step)
  }

  orientation
}

spec fn chain(steps: [Step]) -> Orientation {
  last = steps.last() else return Orientation {}
  chain(steps[..steps.size - 1]).then(last)
}

// Whether a left hand becomes a right hand.
pub fn Orientation.is_mirrored(self) -> Bool { (@swaps_axes != @flips_x) != @flips_z }

pub fn Orientation.extent(self, before: Extent) -> Extent {
  if @swaps_axes {
    Extent { ..before, width: before.depth, depth: before.width }
  } else {
    before
  }
}

// Where a cell of a grid of this extent ends up.
pub fn Orientation.place(self, point: Point, before: Extent) -> Point {
  after = @extent(before)
  (x, z) = if @swaps_axes { (point.z, point.x) } else { (point.x, point.z) }
  Point {
    x: if @flips_x { after.width - 1 - x } else { x },
    y: point.y,
    z: if @flips_z { after.depth - 1 - z } else { z },
  }
}

// Where a cell of the turned grid came from.
pub spec fn Orientation.origin(self, point: Point, before: Extent) -> Point {
  require @extent(before).has(point)

  claim before.has(result) and @place(result, before) == point

  after = @extent(before)
  x = if @flips_x { after.width - 1 - point.x } else { point.x }
  z = if @flips_z { after.depth - 1 - point.z } else { point.z }
  if @swaps_axes { Point { x: z, y: point.y, z: x } } else { Point { x, y: point.y, z } }
}

pub fn Orientation.heading(self, before: Heading) -> Heading {
  swapped = if @swaps_axes { 12 - before } else { before }
  flipped = if @flips_x { -swapped } else { swapped }
  (if @flips_z { 8 - flipped } else { flipped }).floor_mod(16)
}

pub fn Orientation.side(self, before: Side) -> Side {
  claim result.heading == before.heading.map(heading => @heading(heading))

  heading = before.heading else return before
  match @heading(heading) {
    0 => :north
    4 => :east
    8 => :south
    else => :west
  }
}

pub proof fn four_quarter_turns_restore(start: Orientation) {
  claim start.then(:right).then(:right).then(:right).then(:right) == start
  claim start.then(:left).then(:left).then(:left).then(:left) == start
}

pub proof fn no_steps_change_nothing(extent: Extent, point: Point, heading: Heading) {
  claim Orientation {}.extent(extent) == extent and Orientation {}.place(point, extent) == point
  claim Orientation {}.heading(heading) == heading and not Orientation {}.is_mirrored()
}

// Adding a step to a chain does what that step would do to the chain's result.
pub proof fn each_step_follows_the_last(
  chain_so_far: Orientation,
  step: Step,
  extent: Extent,
  point: Point,
  heading: Heading,
) {
  require extent.has(point)

  claim chain_so_far.then(step).place(point, extent)
    == step_place(step, chain_so_far.place(point, extent), chain_so_far.extent(extent))
  claim chain_so_far.then(step).extent(extent) == step_extent(step, chain_so_far.extent(extent))
  claim chain_so_far.then(step).heading(heading)
    == step_heading(step, chain_so_far.heading(heading))
  claim chain_so_far.then(step).is_mirrored()
    == (chain_so_far.is_mirrored() != (step is :mirror_x | :mirror_z))
}

spec fn step_place(step: Step, point: Point, extent: Extent) -> Point {
  match step {
    :right => Point { ..point, x: extent.depth - 1 - point.z, z: point.x }
    :left => Point { ..point, x: point.z, z: extent.width - 1 - point.x }
    :half => Point { ..point, x: extent.width - 1 - point.x, z: extent.depth - 1 - point.z }
    :mirror_x => Point { ..point, x: extent.width - 1 - point.x }
    :mirror_z => Point { ..point, z: extent.depth - 1 - point.z }
  }
}

spec fn step_extent(step: Step, extent: Extent) -> Extent {
  if step is :right | :left {
    Extent { ..extent, width: extent.depth, depth: extent.width }
  } else {
    extent
  }
}

spec fn step_heading(step: Step, heading: Int) -> Int {
  match step {
    :right => (heading + 4) % 16
    :left => (heading + 12) % 16
    :half => (heading + 8) % 16
    :mirror_x => (16 - heading) % 16
    :mirror_z => (24 - heading) % 16
  }
}

pub proof fn no_cell_is_lost(orientation: Orientation, extent: Extent, a: Point, b: Point) {
  require extent.has(a), extent.has(b)

  claim orientation.extent(extent).has(orientation.place(a, extent))
  claim if a != b { orientation.place(a, extent) != orientation.place(b, extent) }
}

pub proof fn blocks_face_the_same_neighbor(
  orientation: Orientation,
  extent: Extent,
  point: Point,
  facing: Side,
) {
  require extent.has(point)

  claim orientation.place(point.plus(facing.offset()), extent)
    == orientation.place(point, extent).plus(orientation.side(facing).offset())
}
