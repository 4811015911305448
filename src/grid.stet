// A box of blocks, which may be a building, a map or a mask, and the file that holds one.
import ./geometry { Extent, Length, Point }

// The low four bits of `state` are the direction code. The high four are the block's own.
pub data Block { kind: u8, state: u8 = 0 }

pub const air = Block { kind: 0 }

pub type Code = Int where 0 <= it < 16

pub fn Block.code(self) -> Code { Int(@state & 15) }

// `bytes` is laid out as in the file. Each layer, from the bottom up, has all of its kinds and then
// all of its states, so that one core can work on it alone.
pub type Grid { pub readonly extent: Extent, pub readonly bytes: List<u8> }

pub table Damage | message: Str {
  not_a_grid     | "it isn't a grid file"
  empty_side     | "one of its sides is 0"
  wrong_size     | "its length doesn't match the size in its header"
}

pub const header_size = 16
const magic = "BLK1"

// Returns none if no file could hold that many.
pub fn byte_count(extent: Extent) -> Size? {
  cells = try (try extent.width.checked_mul(extent.depth)).checked_mul(extent.height)
  Size.of(try cells.checked_mul(2))
}

pub fn Grid.new(extent: Extent, take bytes: List<u8>) -> Grid {
  if byte_count(extent) != bytes.size { fail Damage.wrong_size }
  Grid { extent, bytes }
}

pub fn decode_header(header: [u8]) -> Extent {
  claim never panics

  if header.size != header_size or not header.starts_with(magic) { fail Damage.not_a_grid }
  Extent {
    width: decode_length(header.load_le32(4)),
    height: decode_length(header.load_le32(8)),
    depth: decode_length(header.load_le32(12)),
  }
}

fn decode_length(length: u32) -> Length { Length.of(length) else fail Damage.empty_side }

pub fn encode_header(extent: Extent) -> List<u8> {
  var header = copy magic.bytes
  for length in [extent.width, extent.height, extent.depth] { header.put_le32(u32(length)) }
  header
}

// Where a layer starts in the file.
pub fn layer_offset(extent: Extent, y: Size) -> Size { header_size + 2 * y * extent.area() }

pub fn file_size(extent: Extent) -> Size { layer_offset(extent, extent.height) }

// The layer that a byte of the file is in.
pub fn layer_at(extent: Extent, offset: Size) -> Size {
  require offset >= header_size

  (offset - header_size) / (2 * extent.area())
}

// The index of the cell whose kind is at this offset.
pub fn cell_at(extent: Extent, offset: Size) -> Size {
  offset - header_size - layer_at(extent, offset) * extent.area()
}

// Where the file has a cell's kind. Its state is one layer's area further on.
pub fn kind_offset(extent: Extent, point: Point) -> Size {
  require extent.has(point)

  layer_offset(extent, point.y) + point.z * extent.width + point.x
}

// A cell's kind, in plane 0, or its state, in plane 1, in a file with these contents.
pub spec fn byte_in(contents: [u8], extent: Extent, plane: Int, point: Point) -> u8 {
  contents.get(header_size + extent.number(point.x, 2 * point.y + plane, point.z)) else 0
}

pub spec fn block_in(contents: [u8], extent: Extent, point: Point) -> Block {
  Block { kind: byte_in(contents, extent, 0, point), state: byte_in(contents, extent, 1, point) }
}

pub fn Grid.block(self, point: Point) -> Block {
  at = kind_offset(@extent, point) - header_size
  Block { kind: @bytes[at], state: @bytes[at + @extent.area()] }
}

pub fn Grid.put(edit self, point: Point, block: Block) {
  at = kind_offset(@extent, point) - header_size
  @bytes[at] = block.kind
  @bytes[at + @extent.area()] = block.state
}
