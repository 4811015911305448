// The terms that the proofs in write_layers.stet need.
part of write_layers

spec fn is_noted(plan: Plan, batch: Int, cell: Int) -> Bool {
  plan.inside.get(batch) is some(notes) and explain(notes, cell)
}

// It's as it was, except that the cells in `gone` are no longer wanted.
spec fn lacks_just(turned: Layers, was: Layers, paste: Paste, gone: [Size]) -> Bool {
  turned.building.layers == was.building.layers
    and if was.are_for(paste) {
      turned.are_for(paste) and every cell: Point {
        if paste.extent.has(cell) and was.building.layers.has(cell.y) {
          turned.wants(cell)
              == (was.wants(cell)
                and not any each in gone { each == paste.extent.number(cell.x, cell.y, cell.z) })
            and if turned.wants(cell) { turned.building.block(cell) == was.building.block(cell) }
        }
      }
    }
}

// It's as it was, except that these cells are wanted, and have this block.
spec fn has_put(
  turned: Layers,
  was: Layers,
  paste: Paste,
  cells: [Size],
  block: grid.Block,
) -> Bool {
  if was.are_for(paste) {
    turned.are_for(paste) and every cell: Point {
      if paste.extent.has(cell) and was.building.layers.has(cell.y) {
        is_put = any each in cells { each == paste.extent.number(cell.x, cell.y, cell.z) }
        turned.wants(cell) == (is_put or was.wants(cell))
          and turned.building.block(cell) == if is_put { block } else { was.building.block(cell) }
      }
    }
  }
}
