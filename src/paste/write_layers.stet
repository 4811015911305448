// Prepares the building's layers to be written: turned, with their new codes and their stand-ins,
// and without the cells that the plan leaves out.
import ../geometry { Point, Span }
import ../grid
import ../listing { explain }
import ./planning { Plan, between }
import ./setup { Contents, Layers, Paste }
import ./stand_in { StandIn }

part proofs/write_layers

// In these layers, just the cells that the plan pastes or replaces are wanted, with their new
// blocks.
pub spec fn are_prepared(
  turned: Layers,
  paste: Paste,
  plan: Plan,
  files: Contents,
  layers: Span,
) -> Bool {
  every cell: Point {
    if paste.extent.has(cell) and layers.has(cell.y) {
      plan.new_block(paste, files, cell)
        == if turned.wants(cell) { turned.building.block(cell) } else { none }
    }
  }
}

pub fn prepare(paste: Paste, plan: Plan, layers: Span, edit turned: Layers) {
  claim if succeeds and (old turned).are_for(paste) { turned.are_for(paste) }
  claim every files: Contents {
    if succeeds and (old turned).are_for(paste) and paste.has_read(files) {
      are_prepared(turned, paste, plan, files, layers)
    }
  }

  turned.load(paste, layers)
  spec loaded = turned
  turned.building.recode(paste.traits, (_, _) => {})
  spec recoded = turned
  prove if loaded.are_for(paste) {
    recoded.are_for(paste) and every cell: Point {
      if paste.extent.has(cell) and layers.has(cell.y) {
        recoded.wants(cell) == loaded.wants(cell)
          and recoded.building.block(cell) == paste.traits.recoded(loaded.building.block(cell))
      }
    }
  }

  area = paste.extent.area()
  parts = between(plan.parts_left_out, layers.from * area, layers.to * area)
  spec var gone: List<Size> = []
  for cell in parts {
    turned.leave_out(paste, cell)
    spec gone = gone + [cell]
  }

  // An object's notes may go on past their batch, but its cells were among the parts.
  height = paste.batch_height
  batch_cells = height * area
  for batch in layers.from / height..layers.to.ceil_div(height) {
    invariant lacks_just(turned, recoded, paste, gone)
    invariant every cell: Size {
      gone.has(cell)
        == (parts.has(cell)
          or (layers.from / height <= cell / batch_cells < batch
            and is_noted(plan, cell / batch_cells, cell)))
    }

    spec before = gone
    for done, note in plan.inside[batch] {
      invariant every cell: Size {
        gone.has(cell)
          == (before.has(cell)
            or (cell / batch_cells == batch and explain(plan.inside[batch][..done], cell)))
      }

      if note.reason is not :removed
          and batch * batch_cells <= note.cell < (batch + 1) * batch_cells {
        turned.leave_out(paste, note.cell)
        spec gone = gone + [note.cell]
      }
    }
  }

  prove every cell: Point {
    if paste.extent.has(cell) and layers.has(cell.y) {
      (any each in gone { each == paste.extent.number(cell.x, cell.y, cell.z) })
        == plan.leaves_out(paste, cell)
    }
  } by {
    setup.is_in_its_batch(paste, cell)
    geometry.numbers_rise(paste.extent, cell.x, cell.y, cell.z, 0, layers.from, 0)
    geometry.numbers_rise(paste.extent, cell.x, cell.y, cell.z, 0, layers.to, 0)
    prove layers.from / height <= cell.y / height < layers.to.ceil_div(height)
  }

  if paste.stand_in is some(stand_in) { put_stand_ins(paste, plan, stand_in, edit turned) }
}

fn put_stand_ins(paste: Paste, plan: Plan, stand_in: StandIn, edit turned: Layers) {
  claim turned.building.layers == (old turned).building.layers
  claim has_put(turned, old turned, paste, plan.replaced, stand_in.block)

  layers = turned.building.layers
  area = paste.extent.area()
  cells = between(plan.replaced, layers.from * area, layers.to * area)
  for done, cell in cells {
    invariant has_put(turned, old turned, paste, cells[..done], stand_in.block)

    turned.put(paste, cell, stand_in.block)
  }

  prove every cell: Point {
    if paste.extent.has(cell) and layers.has(cell.y) {
      (any each in cells { each == paste.extent.number(cell.x, cell.y, cell.z) })
        == plan.replaces(paste, cell)
    }
  }
}
