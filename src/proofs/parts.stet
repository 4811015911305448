// The lemmas and terms that the proofs in parts.stet need.
part of parts

spec fn Page.is_search(self, search: Search, cell: Int) -> Bool {
  first = @first_cell + search.group * group_cells
  first <= cell < first + group_cells
    and search.key == (cell - first) * (1 << place_shift)
    and search.start <= search.end <= @cells.size
    and every position, each in @cells {
      (position < search.start) == (each < first)
        and (position < search.end) == (each < first + group_cells)
        and if search.start <= position < search.end {
          (@packed[position] < search.key) == (each < cell)
        }
    }
}

// Just the parts before this position are in earlier cells.
spec fn Page.splits(self, position: Int, cell: Int) -> Bool {
  every at, each in @cells { (at < position) == (each < cell) }
}

pub proof fn is_numbered(parts: Parts, cell: Int) {
  claim if parts.get(cell) is some(part) { part.cell == cell and 0 <= part.number < parts.count }
}

pub proof fn numbers_differ(parts: Parts, a: Int, b: Int) {
  claim if parts.get(a) is some(first)
      and parts.get(b) is some(second)
      and first.number == second.number {
    a == b
  }
}
