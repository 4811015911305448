// The plain version, which moves one cell at a time, through one step at a time. It reads the
// demo's table for itself and turns its words as text, so it shares no logic with the program.
import ./geometry { Extent, Point, Step }
import ./grid { Block, Grid }
import ./listing { Entry, Reason }
import ./samples { points }
import ./take/sites { Site }
import ./traits { Flaw }

// `words` is none if the table doesn't describe the block's code.
pub data Cell { block: Block, words: List<Text>? }
pub data Model { extent: Extent, cells: Map<Point, Cell> }

// The sorted words of each kind's codes.
pub const described: Map<Block, List<Text>> = read_table()

fn read_table() -> Map<Block, List<Text>> {
  var found = Map<Block, List<Text>>(), numbers = Map<Text, u8>(), kind: u8 = 0
  for line in samples.table_text.lines() {
    words: List<Text> = line.cut('#').0.words().map(word => copy word)
    if words.is_empty() { continue }
    if words[0] == "kind" {
      kind = number(words[1])
      numbers[words[2]] = kind
    } else {
      found[Block { kind, state: number(words[0]) }] = words[1..].sorted()
    }

    if words is [_, _, _, "like", other] {
      for block, meaning in copy found {
        if block.kind == numbers[other] { found[Block { ..block, kind }] = meaning }
      }
    }
  }

  found
}

fn number(word: Str) -> u8 { u8(word.to_int() else panic("the demo's table is valid")) }

pub fn Model.of(cells: Grid) -> Model {
  Model {
    extent: cells.extent,
    cells: Map.of(points(cells.extent), point => {
      block = cells.block(point)
      (point, Cell { block, words: described.get(Block { ..block, state: block.state % 16 }) })
    }),
  }
}

const compass: List<Str> = [
  "north", "north-northeast", "northeast", "east-northeast", "east", "east-southeast", "southeast",
  "south-southeast", "south", "south-southwest", "southwest", "west-southwest", "west",
  "west-northwest", "northwest", "north-northwest",
]

fn word_turned_right(word: Str) -> Text {
  if word.cut(':') is (role, some(rest)) { return "{role}:{word_turned_right(rest)}" }
  if compass.find(word) is some(at) { compass[(at + 4) % 16] } else { word }
}

fn exchanged(word: Str, a: Str, b: Str) -> Text {
  word.replace(a, "?").replace(b, a).replace("?", b)
}

fn word_mirrored(word: Str, a: Str, b: Str) -> Text {
  if word.starts_with("+") { word } else { exchanged(exchanged(word, a, b), "left", "right") }
}

fn Model.moved(self, extent: Extent, move: fn(Point) -> Point, reword: fn(Str) -> Text) -> Model {
  var cells = Map<Point, Cell>()
  for point, cell in @cells {
    words = cell.words.map(words => words.map(word => reword(word)).sorted())
    cells[move(point)] = Cell { block: cell.block, words }
  }

  Model { extent, cells }
}

fn Model.after(self, step: Step) -> Model {
  Extent { width, height, depth } = @extent
  match step {
    :right => @moved(
      Extent { width: depth, height, depth: width },
      point => Point { x: depth - 1 - point.z, y: point.y, z: point.x },
      word_turned_right,
    )
    :half => @after(:right).after(:right)
    :left => @after(:half).after(:right)
    :mirror_x => @moved(
      @extent,
      point => Point { ..point, x: width - 1 - point.x },
      word => word_mirrored(word, "east", "west"),
    )
    :mirror_z => @moved(
      @extent,
      point => Point { ..point, z: depth - 1 - point.z },
      word => word_mirrored(word, "north", "south"),
    )
  }
}

pub fn Model.turned(take self, steps: [Step]) -> Model {
  var model = self
  for step in steps { model = model.after(step) }
  model
}

// The block whose code means the cell's words, if there is one.
pub fn Cell.recoded(self) -> Block? {
  words = try @words
  for code in 0..16 {
    if described.get(Block { kind: @block.kind, state: u8(code) }) == words {
      return Block { kind: @block.kind, state: @block.state / 16 * 16 + u8(code) }
    }
  }

  none
}

pub fn Cell.written(self) -> Block { @recoded() else @block }

pub fn Cell.flaw(self) -> Flaw? {
  if @words is not none {
    return if @recoded() is none { :no_mirror } else { none }
  }

  if described.any((block, _) => block.kind == @block.kind) { :unknown_code } else { none }
}

pub fn Model.grid(self) -> Grid {
  var cells = samples.empty(@extent)
  for point, cell in @cells { cells.put(point, cell.written()) }
  cells
}

fn obstacle(cell: Cell, target: Point, map: Model, over: Set<u8>) -> Reason? {
  if cell.flaw() is some(flaw) { :flawed(flaw) } else { blockage(target, map, over) }
}

fn blockage(target: Point, map: Model, over: Set<u8>) -> Reason? {
  there = map.cells.get(target) else return :outside
  is_allowed = there.block.kind == 0 or over.has(there.block.kind)
  if is_allowed and not map.is_protected(target) { none } else { :collision(there.block) }
}

fn is_replaceable(cell: Cell, target: Point, map: Model, over: Set<u8>) -> Bool {
  cell.flaw() == :no_mirror and blockage(target, map, over) is none
}

fn shifted(point: Point, by: Point) -> Point {
  Point { x: point.x + by.x, y: point.y + by.y, z: point.z + by.z }
}

const joins: List<(Str, Str, Point)> = [
  ("joins:north", "joins:south", Point { x: 0, y: 0, z: -1 }),
  ("joins:east", "joins:west", Point { x: 1, y: 0, z: 0 }),
  ("joins:south", "joins:north", Point { x: 0, y: 0, z: 1 }),
  ("joins:west", "joins:east", Point { x: -1, y: 0, z: 0 }),
  ("joins:up", "joins:down", Point { x: 0, y: 1, z: 0 }),
  ("joins:down", "joins:up", Point { x: 0, y: -1, z: 0 }),
]

fn Cell.says(self, word: Str) -> Bool { @words is some(words) and words.any(each => each == word) }

// For each of a cell's joins, the neighbor that answers it, or none.
fn Model.partners(self, point: Point) -> List<Point?> {
  cell = @cells[point]
  var found = List<Point?>()
  for (word, answer, offset) in joins {
    if not cell.says(word) { continue }
    next = shifted(point, offset)
    is_answered =
      @cells.get(next) is some(other) and other.block.kind == cell.block.kind and other.says(answer)
    found.push(if is_answered { next } else { none })
  }

  found
}

// The nearest cells come first.
pub fn Model.object(self, point: Point) -> Set<Point> {
  var members = Set.of([point])
  loop {
    before = members.keys()
    for member in before {
      members.extend(@partners(member).filter_map(partner => partner))
    }

    if members.size == before.size { return members }
  }
}

pub fn Model.is_whole(self, point: Point) -> Bool {
  @object(point).all(member => @partners(member).all(partner => partner is not none))
}

// The table gives its kind at least one join, but lacks its code.
fn Cell.is_unknown(self) -> Bool {
  @words is none
    and described.any(
      (block, words) => block.kind == @block.kind and words.any(word => word.starts_with("joins:"))
    )
}

// It's unknown, or its object has a join that points at an unknown block of the same kind.
fn Model.is_protected(self, point: Point) -> Bool {
  @cells[point].is_unknown()
    or @object(point).any(
      member => joins.any(
        ((word, _, offset)) => @cells[member].says(word)
          and @cells.get(shifted(member, offset)) is some(other)
          and other.block.kind == @cells[point].block.kind
          and other.is_unknown()
      )
    )
}

pub fn Model.pasted(
  self,
  mask: Model,
  map: Grid,
  at: Point,
  over: Set<u8>,
  stand_in: Block?,
) -> (Grid, List<Entry>) {
  before = Model.of(map)
  var written = Map<Point, Block>(), entries = List<Entry>()
  for point, cell in @cells {
    if mask.cells[point].block.kind == 0 { continue }
    target = shifted(point, at)
    block = cell.written()
    if stand_in is some(other) and is_replaceable(cell, target, before, over) {
      entries.push(Entry { reason: :replaced(other), at: target, block })
      written[target] = other
    } else if obstacle(cell, target, before, over) is some(reason) {
      entries.push(Entry { reason, at: target, block })
    } else if not @is_whole(point) {
      entries.push(Entry { reason: :broken, at: target, block })
    } else if @object(point).any(
      part => mask.cells[part].block.kind == 0
        or obstacle(@cells[part], shifted(part, at), before, over) is not none
    ) {
      entries.push(Entry { reason: :partner, at: target, block })
    } else {
      written[target] = block
    }
  }

  var after = copy map
  for point, cell in before.cells {
    if not before.partners(point).is_empty()
        and before.object(point).any(part => written.has(part)) {
      entries.push(Entry { reason: :removed, at: point, block: cell.block })
      after.put(point, grid.air)
    }
  }

  for point, block in written { after.put(point, block) }

  (after, @in_order(entries, mask, before, written, at))
}

// An object's entries come where its first wanted cell does, and what's outside the map is last.
fn Model.in_order(
  self,
  entries: [Entry],
  mask: Model,
  map: Model,
  written: Map<Point, Block>,
  at: Point,
) -> List<Entry> {
  wanted = points(@extent).filter(point => mask.cells[point].block.kind != 0)
  var places = Set<(Bool, Point)>()
  for start in wanted.sorted_by(point => not map.cells.has(shifted(point, at))) {
    if places.has((false, shifted(start, at))) { continue }
    targets = @object(start).map(point => shifted(point, at))
    places.extend(targets.map(target => (false, target)))
    for target in targets {
      if written.has(target) { places.extend(map.object(target).map(part => (true, part))) }
    }
  }

  by_place = Map.of(entries, entry => ((entry.reason is :removed, entry.at), entry))
  var ordered = List<Entry>()
  for place in places {
    if by_place.get(place) is some(entry) { ordered.push(entry) }
  }

  expect ordered.size == entries.size
  ordered
}

// What `copy` and `erase` do with each wanted block: none if it's taken, or else why it stays.
fn verdicts(site: Site) -> Map<Point, Reason?> {
  map = Model.of(site.map)
  var found = Map<Point, Reason?>()
  for point in points(map.extent).filter(point => site.wants(point)) {
    object = map.object(point)
    found[point] = if map.cells[point].flaw() is some(flaw) {
      :flawed(flaw)
    } else if object.any(part => not site.is_in_box(part)) {
      :edge
    } else if not map.is_whole(point) {
      :broken
    } else if object.any(part => site.masks_out(part)) {
      :partner
    } else {
      none
    }
  }

  found
}

pub fn staying(site: Site) -> List<Entry> {
  verdicts(site)
    .filter_map((at, reason) => Entry { reason: try reason, at, block: site.map.block(at) })
}

pub fn copied(site: Site) -> Grid {
  last = site.in_box(site.high)
  var building = samples.empty(Extent { width: last.x + 1, height: last.y + 1, depth: last.z + 1 })
  for point, reason in verdicts(site) {
    if reason is none { building.put(site.in_box(point), site.map.block(point)) }
  }

  building
}

pub fn erased(site: Site) -> Grid {
  var map = copy site.map
  for point, reason in verdicts(site) {
    if reason is none { map.put(point, grid.air) }
  }

  map
}
