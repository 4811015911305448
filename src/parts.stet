// Remembers just the cells of a grid that are parts of objects, in four bytes each. That's all that
// it takes to follow an object through any number of layers.
import ./grid { Block }

// What a paste would do with a cell of the building. It `covers` a part of an object in the map.
pub table Fate | is_wanted: Bool {
  masked_out   | false
  fits         | true
  covers       | true
  blocked      | true
}

// `cell` is its index in the grid, and `number` counts only the parts.
pub data Part { cell: Size, number: Size, block: Block, fate: Fate }

// A part is stored as its place in a group of this many cells, so the search for it is short.
const group_cells = 1024

// From the top bit down: the place in the group, 2 bits of fate, the kind and the state.
type Packed = u32
const place_shift = 18

// The parts among some consecutive cells. `starts` has the position of each group's first part, up
// to the last group that has any.
pub type Page {
  first_cell: Size,
  first_number: Size = 0,
  starts: List<Size> = [],
  packed: List<Packed> = [],
}

pub fn Page.new(first_cell: Size) -> Page { Page { first_cell } }

// Cells have to be added in order.
pub inline fn Page.add(edit self, cell: Size, block: Block, fate: Fate) {
  offset: Size = cell - @first_cell
  while @starts.size <= offset / group_cells { @starts.push(@packed.size) }
  place = u32(offset % group_cells)
  @packed.push(
    (place << place_shift) | (u32(Int(fate)) << 16) | (u32(block.kind) << 8) | u32(block.state)
  )
}

inline fn Page.end_of(self, group: Size) -> Size { @starts.get(group + 1) else @packed.size }

inline fn Page.unpack(self, group: Size, position: Size) -> Part {
  packed = @packed[position]
  Part {
    cell: @first_cell + group * group_cells + Int(packed >> place_shift),
    number: @first_number + position,
    block: Block { kind: u8.wrap(packed >> 8), state: u8.wrap(packed) },
    fate: Fate.all[(packed >> 16) & 3],
  }
}

pub fn Page.each(self, visit: fn(Part)) {
  for group, start in @starts {
    for position in start..@end_of(group) { visit(@unpack(group, position)) }
  }
}

// `search` is given the parts of the cell's group, the position of the first of them, and the least
// that a part in the cell's place would be packed as. It returns how many of them are less.
inline fn Page.find(self, cell: Size, search: fn([Packed], Size, Packed) -> Size) -> Part? {
  offset: Size = cell - @first_cell
  group = offset / group_cells
  start = try @starts.get(group)
  in_group = @packed[start..@end_of(group)]
  place = u32(offset % group_cells)
  at: Size = if in_group.size == group_cells {
    place
  } else {
    search(in_group, start, place << place_shift)
  }

  if ((try in_group.get(at)) >> place_shift) == place { @unpack(group, start + at) } else { none }
}

// Vectors count this many faster than a binary search could guess its branches.
const few_parts = 32

// Halves the range until it's short enough to count.
inline fn count_below(sorted: [Packed], key: Packed) -> Size {
  var from: Size = 0, size = sorted.size
  while size > few_parts {
    half = size / 2
    if sorted[from + half] < key { from += half }
    size -= half
  }

  from + sorted[from..][..size].count(packed => packed < key)
}

// A grid's pages, by their numbers. Only those that are needed have to be there.
pub type Parts { pub readonly page_cells: Size, pages: List<Page?> = [], count: Size = 0 }
  where page_cells > 0

pub fn Parts.new(page_cells: Size) -> Parts {
  require page_cells > 0

  Parts { page_cells }
}

pub fn Parts.page_count(self) -> Size { @pages.size }

pub fn Parts.page_of(self, cell: Size) -> Size { cell / @page_cells }

pub fn Parts.has_page(self, number: Size) -> Bool { @pages.get(number) is some(some(_)) }

pub fn Parts.add(edit self, take page: Page) {
  number = @page_of(page.first_cell)
  size = page.packed.size
  @pages.grow_to(number + 1, none)
  @pages[number] = Page { ..page, first_number: @count }
  @count += size
}

pub inline fn Parts.page(self, number: Size) -> read Page {
  @pages[number] else panic("a page is added before it's used")
}

pub inline fn Parts.find(self, cell: Size) -> Part? {
  @page(@page_of(cell)).find(cell, (in_group, _, key) => count_below(in_group, key))
}

// Finds cells that are asked for in order, by going on from where the last one was.
pub type Sweep { page: Size = 0, page_end: Size = 0, at: Size = 0 }

pub fn Sweep.new() -> Sweep { Sweep {} }

pub inline fn Sweep.find(edit self, parts: Parts, cell: Size) -> Part? {
  if cell >= @page_end {
    page = parts.page_of(cell)
    self = Sweep { page, page_end: (page + 1) * parts.page_cells }
  }

  parts.page(@page).find(cell, (in_group, start, key) => {
    var at = max(@at - start, 0)
    while at < in_group.size and in_group[at] < key { at += 1 }
    @at = start + at
    at
  })
}
