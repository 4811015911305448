// The lemmas and terms that the proofs in setup.stet need.
part of setup

// A cell's number fits in a Size, and says which batch it's in.
pub proof fn is_in_its_batch(paste: Paste, cell: Point) {
  require paste.extent.has(cell)

  spec number = paste.extent.number(cell.x, cell.y, cell.z)
  spec area = paste.extent.width * paste.extent.depth

  claim 0 <= number < paste.inputs.building.size()
  claim number / (paste.batch_height * area) == cell.y / paste.batch_height

  batch = cell.y / paste.batch_height
  geometry.numbers_rise(paste.extent, cell.x, cell.y, cell.z, 0, paste.extent.height, 0)
  geometry.numbers_rise(paste.extent, cell.x, cell.y, cell.z, 0, batch * paste.batch_height, 0)
  geometry.numbers_rise(
    paste.extent,
    cell.x,
    cell.y,
    cell.z,
    0,
    (batch + 1) * paste.batch_height,
    0,
  )
}

spec fn ends(offset: Int, length: Int, map_length: Int) -> (Int, Int) {
  (max(-offset, 0), min(map_length - offset, length))
}
