// The lemmas and terms that the proofs in plan_building_objects.stet need.
part of plan_building_objects

// No note was lost, and the new ones are for just the cells that have been newly left out.
spec fn are_listed(had: [Note], notes: [Note], was: Settler, now: Settler) -> Bool {
  every cell: Size {
    keep_replaced(had, notes, was.blocked, cell)
      and (if explain(had, cell) { explain(notes, cell) })
      and (if explain(notes, cell) { explain(had, cell) or now.left_out.has(cell) })
      and if now.left_out.has(cell) { was.left_out.has(cell) or explain(notes, cell) }
  }
}

// They leave out and replace the same cells of the building.
spec fn say_the_same(had: [Note], notes: [Note]) -> Bool {
  every cell: Size {
    explain(notes, cell) == explain(had, cell)
      and list_replaced(notes, cell) == list_replaced(had, cell)
  }
}

spec fn wants(members: [objects.Member], cell: Size) -> Bool {
  any member in members { member.part.cell == cell and member.part.status.is_wanted }
}

// An object that was never found has only calm parts, or no wanted ones.
pub proof fn all_are_settled(settler: Settler) {
  spec grid = settler.finder.grid

  require settler.is_sound()
  require every at: Point {
    if troubles.is_wanted(grid, at) { troubles.is_calm(grid, at) or settler.finder.has_found(at) }
  }

  claim every at: Point { is_settled(grid, settler.left_out, at) }

  objects.splits_no_object(settler.finder)
}
