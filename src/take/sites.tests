// Boxes in maps, for the tests of `copy` and `erase`.
import random
import ../geometry { Extent, Point, Region }
import ../grid { Grid }
import ../samples { village }
import ../sizes { Sizes }
import ./selection { Selection }

// `low` and `high` are the box's corners.
pub data Site {
  map: Grid,
  low: Point,
  high: Point,
  mask: Grid? = none,
  skip: Set<u8> = Set(),
  sizes: Sizes = Sizes {},
}

// The box may be wider than a vector, and often reaches the map's ends.
pub fn any_site(seed: u64) -> Site {
  var rng = random.new(seed), skip = Set<u8>()
  for _ in 0..rng.below(4) { skip.add(samples.kinds[rng.below(samples.kinds.size)]) }
  box = Extent { width: 1 + rng.below(75), height: 1 + rng.below(4), depth: 1 + rng.below(4) }
  low = Point { x: rng.below(4), y: rng.below(3), z: rng.below(3) }
  high = low.plus(Point { x: box.width - 1, y: box.height - 1, z: box.depth - 1 })
  room = Extent {
    width: high.x + 1 + rng.below(4),
    height: high.y + 1 + rng.below(3),
    depth: high.z + 1 + rng.below(3),
  }

  Site {
    map: village(room, rng.next()),
    low,
    high,
    mask: match rng.below(4) {
      0 => samples.jumble(box, rng.next())
      1 => village(box, rng.next())
      else => none
    },
    skip,
    sizes: if rng.below(8) == 0 { Sizes {} } else { samples.any_sizes(rng.next()) },
  }
}

// Saves its grids, and opens them.
pub fn Site.selection(self) -> Selection {
  Selection.new(
    samples.on_disk("map", @map),
    Region.between(@low, @high),
    @mask.map(mask => samples.on_disk("mask", mask)),
    @skip,
    samples.demo_table(),
    @sizes,
  )
}

pub fn Site.is_in_box(self, point: Point) -> Bool {
  @low.x <= point.x <= @high.x and @low.y <= point.y <= @high.y and @low.z <= point.z <= @high.z
}

pub fn Site.in_box(self, point: Point) -> Point {
  Point { x: point.x - @low.x, y: point.y - @low.y, z: point.z - @low.z }
}

pub fn Site.masks_out(self, point: Point) -> Bool {
  @mask is some(mask) and mask.block(@in_box(point)).kind == 0
}

pub fn Site.wants(self, point: Point) -> Bool {
  kind = @map.block(point).kind
  @is_in_box(point) and not @masks_out(point) and kind != 0 and not @skip.has(kind)
}
