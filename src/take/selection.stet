// What `copy` or `erase` has been asked to take out of a map.
import ../directions { Directions }
import ../geometry { Orientation, Point, Region, Side }
import ../grid { Block, air }
import ../grid_file { GridFile, Window }
import ../listing { Note }
import ../lookup { KindSet }
import ../sizes { Sizes }
import ../traits { Traits }

// `frame` is the box and the map's cells that touch it. That's all that it takes to tell whether an
// object goes on outside the box, however far it goes. `kinds` is those that are wanted.
pub type Selection {
  pub readonly map: GridFile,
  pub readonly mask: GridFile?,
  pub readonly box: Region,
  pub readonly frame: Region,
  pub readonly kinds: KindSet,
  pub readonly traits: Traits,
  pub readonly sizes: Sizes,
}
  claim @box.is_in(@map.extent) and @frame.surrounds(@box, @map.extent)
  claim not @kinds.has(air.kind)

pub fn Selection.new(
  take map: GridFile,
  box: Region,
  take mask: GridFile?,
  skip: Set<u8>,
  table: Directions,
  sizes: Sizes = Sizes {},
) -> Selection {
  require box.is_in(map.extent)
  require if mask is some(cells) { cells.extent == box.extent }

  // All kinds are wanted but air and those that are skipped.
  claim every kind: u8 {
    result.kinds.has(kind) == (kind != air.kind and not skip.has(kind))
  }

  claim result.box == box and identical(result.map, map) and identical(result.mask, mask)
  claim every block: Block {
    every side: Side { result.traits.joins(block, side) == table.joins(block, side) }
  }

  claim every block: Block {
    result.traits.lacks_code(block)
      == (table.has_codes(block.kind) and table.meaning(block) is none)
  }

  frame = box.with_margin(map.extent)
  Selection {
    map,
    mask,
    box,
    frame,
    kinds: KindSet.where(kind => kind != air.kind and not skip.has(kind)),
    traits: Traits.new(table, Orientation {}),
    sizes,
  }
}

pub fn Selection.check_unchanged(self) {
  @map.check_unchanged()
  if @mask is some(mask) { mask.check_unchanged() }
}

// What the input files hold. The claims are about whatever that is, as long as it doesn't change.
pub data Contents { map: List<u8>, mask: List<u8> }

// All that this call has read from the inputs agrees with `files`.
pub spec fn Selection.has_read(self, files: Contents) -> Bool {
  @map.holds(files.map) and if @mask is some(mask) { mask.holds(files.mask) }
}

// Where a file of the box's size has the kind, in plane 0, or the state, in plane 1, of this place
// in the map.
pub spec fn Selection.box_offset(self, plane: Int, place: Point) -> Int {
  grid.header_size + @box.extent.number(
    place.x - @box.at.x,
    2 * (place.y - @box.at.y) + plane,
    place.z - @box.at.z,
  )
}

// The number that the frame gives this place in the map.
pub spec fn Selection.cell(self, place: Point) -> Int {
  @frame.extent.number(place.x - @frame.at.x, place.y - @frame.at.y, place.z - @frame.at.z)
}

pub spec fn Selection.block(self, files: Contents, place: Point) -> Block {
  grid.block_in(files.map, @map.extent, place)
}

// It's in the box, and the mask doesn't pass over it.
pub spec fn Selection.reaches(self, files: Contents, place: Point) -> Bool {
  @box.has(place) and (@mask is none or (files.mask.get(@box_offset(0, place)) else 0) != air.kind)
}

pub spec fn Selection.wants(self, files: Contents, place: Point) -> Bool {
  @reaches(files, place) and @kinds.has(@block(files, place).kind)
}

pub spec fn Selection.lists(self, staying: [Note], place: Point) -> Bool {
  listing.mention(staying, @cell(place))
}

pub spec fn Selection.takes(self, files: Contents, staying: [Note], place: Point) -> Bool {
  @wants(files, place) and not @lists(staying, place)
}

// What one core reads the map's two planes and the mask through.
pub data Windows { kinds: Window, states: Window, mask: Window? }

pub spec fn Windows.are_for(self, chosen: Selection) -> Bool {
  identical(@kinds.source, chosen.map)
    and identical(@states.source, chosen.map)
    and if @mask is some(window) {
      chosen.mask is some(file) and identical(window.source, file)
    } else {
      chosen.mask is none
    }
}

// What they've kept from their earlier reads agrees with `files`.
pub spec fn Windows.have_kept(self, files: Contents) -> Bool {
  @kinds.has_kept(files.map)
    and @states.has_kept(files.map)
    and if @mask is some(window) { window.has_kept(files.mask) }
}

// What's read through them is what `files` has.
pub spec fn Windows.show(self, chosen: Selection, files: Contents) -> Bool {
  @are_for(chosen) and @have_kept(files) and chosen.has_read(files)
}

// They've only been read through since they were `was`.
pub spec fn Windows.follow(self, was: Windows, chosen: Selection) -> Bool {
  (if was.are_for(chosen) { @are_for(chosen) }) and every files: Contents {
    if was.show(chosen, files) { @have_kept(files) }
  }
}

pub fn Windows.forget(edit self) {
  claim every files: Contents { @have_kept(files) }

  @kinds.forget()
  @states.forget()
  if edit @mask is some(window) { window.forget() }
}

pub fn Selection.windows(self) -> Windows {
  claim result.are_for(self)

  ahead = @sizes.piece_bytes
  Windows {
    kinds: @map.window(ahead),
    states: @map.window(ahead),
    mask: if @mask is some(mask) { mask.window(ahead) } else { none },
  }
}
