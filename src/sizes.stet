// How the work is cut up. No answer depends on these, and the tests pass tiny ones, so that a small
// grid has all the seams of a large one.

pub type Amount = Int where 1 <= it <= 1 << 32

pub data Sizes {
  // A core turns this many of a building's cells at a time, in whole layers.
  batch_cells: Amount = 256 * 1024,
  // A core copies about this much of the map at a time.
  job_bytes: Amount = 4 * 1024 * 1024,
  // A file is read in pieces that stay in a core's cache until they've been used.
  piece_bytes: Amount = 128 * 1024,
  // The map is searched for objects in pages of this many cells.
  page_cells: Amount = 128 * 1024,
  // The cores read about this many of the map's cells while one part of an object is followed.
  cells_read_per_part: Amount = 1024,
}
