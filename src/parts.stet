// Remembers just the cells of a grid that are parts of objects, in four bytes each. That's all that
// it takes to follow an object through any number of layers.
import ./grid { Block }

part proofs/parts

// What the survey of a building or a box noted about a part. The default is a part with nothing to
// note, and it's what the map's parts have, since nobody surveys those.
pub data Status {
  // The command was asked for this cell. It wasn't if a mask passes over it, or it's outside the
  // box.
  is_wanted: Bool = true,
  // This block can't be pasted, whatever happens to the rest of its object.
  is_blocked: Bool = false,
  // Writing this cell overwrites a part of an object in the map. If the part is blocked, what's
  // written is the stand-in.
  covers: Bool = false,
}

// Nothing about this cell keeps its object from being pasted.
pub inline fn Status.is_ready(self) -> Bool { @is_wanted and not @is_blocked }

// `cell` is its index in the grid, and `number` counts only the parts.
pub data Part { cell: Size, number: Int, block: Block, status: Status }

// A part is stored as its place in a group of this many cells, so the search for it is short.
const group_cells = 1024

// From the top bit down: the place in the group, 3 bits of status, the kind and the state.
type Packed = u32
const place_shift = 19
const covers_bit: Packed = 1 << 18
const blocked_bit: Packed = 1 << 17
const wanted_bit: Packed = 1 << 16

// The parts among some consecutive cells. `starts` has the position of each group's first part, up
// to the last group that has any.
pub type Page {
  pub readonly first_cell: Size,
  first_number: Size = 0,
  starts: List<Size> = [],
  packed: List<Packed> = [],
  cells: ProofOnly<List<Size>> = proof_only([]),
}
  // The cells are in order, and each is stored in its own group, at its own place.
  claim @cells.size == @packed.size
  claim every j in 0..@cells.size {
    every i in 0..j { @cells[j] - @cells[i] >= j - i }
  }
  claim every position, cell in @cells {
    @first_cell <= cell < @first_cell + @starts.size * group_cells
      and @packed[position] >> place_shift == (cell - @first_cell) % group_cells
  }
  claim every group, start in @starts {
    start < @cells.size and every position, cell in @cells {
      (position >= start) == (cell >= @first_cell + group * group_cells)
    }
  }

pub spec fn Page.get(self, cell: Int) -> Part? {
  position = try @cells.find_where(each => each == cell)
  @part(position)
}

spec fn Page.part(self, position: Int) -> Part? {
  packed = try @packed.get(position)
  Part {
    cell: @cells[position],
    number: @first_number + position,
    block: block_of(packed),
    status: status_of(packed),
  }
}

inline fn block_of(packed: Packed) -> Block {
  Block { kind: u8.wrap(packed >> 8), state: u8.wrap(packed) }
}

inline fn status_of(packed: Packed) -> Status {
  Status {
    is_wanted: (packed & wanted_bit) != 0,
    is_blocked: (packed & blocked_bit) != 0,
    covers: (packed & covers_bit) != 0,
  }
}

pub spec fn Page.is_below(self, end: Int) -> Bool {
  every cell in @cells { cell < end }
}

pub fn Page.new(first_cell: Size) -> Page {
  claim result.first_cell == first_cell and every end: Int { result.is_below(end) }

  Page { first_cell }
}

pub fn Page.is_empty(self) -> Bool { @packed.is_empty() }

pub inline fn Page.add(edit self, cell: Size, block: Block, status: Status = Status {}) {
  proved require @is_below(cell)

  claim @is_below(cell + 1)
  claim @get(cell) is some(part) and part.block == block and part.status == status
  claim every other: Int { other == cell or @get(other) == (old self).get(other) }

  offset: Size = cell - @first_cell
  while @starts.size <= offset / group_cells { @starts.push(@packed.size) }

  @packed.push(pack(u32(offset % group_cells), block, status))
  @cells = proof_only(@cells + [cell])
}

inline fn pack(place: u32, block: Block, status: Status) -> Packed {
  require place < group_cells

  claim result >> place_shift == place and block_of(result) == block and status_of(result) == status

  (place << place_shift)
    | (if status.covers { covers_bit } else { 0 })
    | (if status.is_blocked { blocked_bit } else { 0 })
    | (if status.is_wanted { wanted_bit } else { 0 })
    | (u32(block.kind) << 8)
    | u32(block.state)
}

inline fn Page.end_of(self, group: Size) -> Size { @starts.get(group + 1) else @packed.size }

inline fn Page.unpack(self, group: Size, position: Size) -> Part {
  packed = @packed[position]
  Part {
    cell: @first_cell + group * group_cells + Int(packed >> place_shift),
    number: @first_number + position,
    block: block_of(packed),
    status: status_of(packed),
  }
}

// Goes through a page's parts in order.
pub type Walk { group: Size = 0, position: Size = 0 }

pub fn Walk.new() -> Walk { Walk {} }

// It has passed just the parts before this cell.
pub spec fn Walk.is_at(self, page: Page, cell: Int) -> Bool {
  page.splits(@position, cell)
    and (@group == 0 or (page.starts.get(@group) is some(start) and start <= @position))
}

pub inline fn Walk.next(edit self, page: Page, _from: ProofOnly<Int>) -> Part? {
  proved require @is_at(page, _from)

  claim if result is some(part) {
    part.cell >= _from
      and page.get(part.cell) == part
      and @is_at(page, part.cell + 1)
      and every cell in _from..part.cell { page.get(cell) is none }
  } else {
    page.is_below(_from)
  }

  if @position >= page.packed.size { return none }
  while @position >= page.end_of(@group) {
    invariant @is_at(page, _from)

    @group += 1
  }

  @position += 1
  page.unpack(@group, @position - 1)
}

// The parts in `start..end` are those of the cell's group, and `key` is the least that a part in
// the cell's place would be packed as.
data Search { group: Size, start: Size, end: Size, key: Packed }

// Returns none if the cell is past the last group.
inline fn Page.search_for(self, cell: Size) -> Search? {
  claim if result is some(search) { @is_search(search, cell) } else { @is_below(cell) }

  offset: Size = cell - @first_cell
  group = offset / group_cells
  start = try @starts.get(group)
  Search { group, start, end: @end_of(group), key: u32(offset % group_cells) << place_shift }
}

inline fn Page.part_at(self, search: Search, position: Size, _cell: Size) -> Part? {
  proved require @is_search(search, _cell), search.start <= position, @splits(position, _cell)

  claim result == @get(_cell)

  if position < search.end and @packed[position] >> place_shift == search.key >> place_shift {
    @unpack(search.group, position)
  } else {
    none
  }
}

inline fn Page.find(self, cell: Size) -> Part? {
  claim result == @get(cell)

  search = try @search_for(cell)
  in_group = @packed[search.start..search.end]
  below = if in_group.size == group_cells {
    Size(search.key >> place_shift)
  } else {
    count_below(in_group, search.key)
  }

  @part_at(search, search.start + below, cell)
}

// Vectors count this many faster than a binary search could guess its branches.
const few_parts = 32

// Halves the range until it's short enough to count.
inline fn count_below(sorted: [Packed], key: Packed) -> Size {
  proved require every j in 0..sorted.size {
    every i in 0..j { sorted[j] >= key or sorted[i] < key }
  }

  claim result <= sorted.size and every i, packed in sorted { (i < result) == (packed < key) }

  var from: Size = 0, size = sorted.size
  while size > few_parts {
    invariant every i, packed in sorted {
      (i >= from or packed < key) and (i < from + size or packed >= key)
    }

    half = size / 2
    if sorted[from + half] < key { from += half }
    size -= half
  }

  from + sorted[from..][..size].count(packed => packed < key)
}

// A grid's pages, by their numbers. Only those that are needed have to be there.
pub type Parts {
  pub readonly page_cells: Size,
  pages: List<Page?> = [],
  pub readonly count: Size = 0,
} where page_cells > 0
  // No two parts have one number.
  claim every i, slot in @pages {
    if slot is some(page) {
      page.first_number + page.packed.size <= @count and every j, other_slot in @pages {
        if other_slot is some(other) and i != j {
          page.first_number + page.packed.size <= other.first_number
            or other.first_number + other.packed.size <= page.first_number
        }
      }
    }
  }

pub spec fn Parts.get(self, cell: Int) -> Part? {
  if 0 <= cell <= 1 << 56 and @pages.get(cell / @page_cells) is some(some(page)) {
    page.get(cell)
  } else {
    none
  }
}

// Whether the cell's page is there.
pub spec fn Parts.covers(self, cell: Int) -> Bool {
  0 <= cell <= 1 << 56 and @pages.get(cell / @page_cells) is some(some(_))
}

// It has all the pages of `was`, and its other parts have new numbers.
pub spec fn Parts.extends(self, was: Parts) -> Bool {
  @page_cells == was.page_cells and @count >= was.count and every cell: Int {
    if was.covers(cell) {
      @covers(cell) and @get(cell) == was.get(cell)
    } else if @get(cell) is some(part) {
      part.number >= was.count
    }
  }
}

pub fn Parts.new(page_cells: Size) -> Parts {
  require page_cells > 0

  Parts { page_cells }
}

pub fn Parts.page_count(self) -> Size { @pages.size }

pub fn Parts.page_of(self, cell: Size) -> Size { cell / @page_cells }

pub fn Parts.has_page(self, number: Size) -> Bool { @pages.get(number) is some(some(_)) }

// They differ at most in their numbers.
pub spec fn are_alike(a: Part?, b: Part?) -> Bool {
  if a is some(first) {
    b is some(second) and first.block == second.block and first.status == second.status
  } else {
    b is none
  }
}

pub fn Parts.add(edit self, take page: Page) {
  claim every cell: Size {
    if cell / @page_cells == page.first_cell / @page_cells {
      are_alike(@get(cell), page.get(cell))
    } else {
      @get(cell) == (old self).get(cell)
    }
  }

  claim if not (old self).has_page(page.first_cell / @page_cells) { @extends(old self) }

  number = @page_of(page.first_cell)
  size = page.packed.size
  @pages.grow_to(number + 1, none)
  @pages[number] = Page { ..page, first_number: @count }
  @count += size
}

pub inline fn Parts.page(self, number: Size) -> read Page {
  @pages[number] else panic("a page is added before it's used")
}

pub inline fn Parts.find(self, cell: Size) -> Part? {
  claim result == @get(cell)

  @page(@page_of(cell)).find(cell)
}

// Finds cells that are asked for in order, by going on from where the last one was.
pub type Sweep { page: Size = 0, page_end: Size = 0, at: Size = 0 }

// It hasn't gone past this cell.
pub spec fn Sweep.can_find(self, parts: Parts, cell: Int) -> Bool {
  cell >= @page_end
    or (cell >= 0
      and cell / parts.page_cells == @page
      and @page_end == (@page + 1) * parts.page_cells
      and parts.pages.get(@page) is some(some(page))
      and @at <= page.cells.size
      and every position in 0..@at { page.cells[position] < cell })
}

pub fn Sweep.new() -> Sweep { Sweep {} }

pub inline fn Sweep.find(edit self, parts: Parts, cell: Size) -> Part? {
  proved require @can_find(parts, cell)

  claim result == parts.get(cell)
  claim every later: Int {
    if later >= cell { @can_find(parts, later) }
  }

  if cell >= @page_end {
    number = parts.page_of(cell)
    self = Sweep { page: number, page_end: (number + 1) * parts.page_cells }
  }

  page = parts.page(@page)
  search = try page.search_for(cell)
  var at = max(@at, search.start)
  while at < search.end and page.packed[at] < search.key {
    invariant search.start <= at <= search.end
      and every position in 0..at { page.cells[position] < cell }

    at += 1
  }

  @at = at
  page.part_at(search, at, cell)
}
