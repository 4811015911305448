// The lemmas and terms that the proofs in writing.stet need.
part of writing

spec fn offset_in(extent: Extent, plane: Int, cell: Point) -> Int {
  grid.header_size + extent.number(cell.x, 2 * cell.y + plane, cell.z)
}

spec fn Strip.is_at(self, extent: Extent, offset: Int) -> Bool {
  @plane < 2
    and 0 <= @start.x < extent.width
    and @start.x + @size <= extent.width
    and 0 <= @start.z < extent.depth
    and offset_in(extent, @plane, @start) == offset
}

// A strip's bytes are those of its own cells, in order.
proof fn strip_in_grid(extent: Extent, strip: Strip, offset: Int) {
  require strip.is_at(extent, offset)

  claim every cell: Point {
    every plane in 0..2 {
      at = offset_in(extent, plane, cell) - offset
      if extent.has(cell) and 0 <= at < strip.size {
        plane == strip.plane
          and is_in_run(cell, strip.start, strip.size)
          and at == cell.x - strip.start.x
      }
    }
  }
}

// The same for a strip of the box, which starts at `start` in the map.
proof fn strip_in_box(chosen: Selection, strip: Strip, offset: Int, start: Point) {
  require strip.is_at(chosen.box.extent, offset), start == strip.start.plus(chosen.box.at)

  claim every place: Point {
    every plane in 0..2 {
      at = chosen.box_offset(plane, place) - offset
      if chosen.box.has(place) and 0 <= at < strip.size {
        plane == strip.plane and is_in_run(place, start, strip.size) and at == place.x - start.x
      }
    }
  }
}
