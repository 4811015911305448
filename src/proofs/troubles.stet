// The lemmas and terms that the proofs in troubles.stet need.
part of troubles

// Each side's sweep can still find the neighbors of the cells from this one on.
spec fn are_behind(sweeps: [Sweep; 6], parts: Parts, extent: Extent, from: Int) -> Bool {
  every side: Side {
    every cell: Size {
      if cell >= from + extent.number(side.x, side.y, side.z) {
        sweeps[Int(side)].can_find(parts, cell)
      }
    }
  }
}
