// What `copy` or `erase` has been asked to take out of a map.
import ./directions { Directions }
import ./geometry { Orientation, Region }
import ./grid { air }
import ./grid_file { GridFile, Window }
import ./lookup { KindSet }
import ./sizes { Sizes }
import ./traits { Traits }

// `frame` is the box and the map's cells that touch it. That's all that it takes to tell whether an
// object goes on outside the box, however far it goes. `kinds` is those that are wanted.
pub type Selection {
  pub readonly map: GridFile,
  pub readonly mask: GridFile?,
  pub readonly box: Region,
  pub readonly frame: Region,
  pub readonly kinds: KindSet,
  pub readonly traits: Traits,
  pub readonly sizes: Sizes,
}

pub fn Selection.new(
  take map: GridFile,
  box: Region,
  take mask: GridFile?,
  skip: Set<u8>,
  table: Directions,
  sizes: Sizes = Sizes {},
) -> Selection {
  require box.is_in(map.extent)
  require if mask is some(cells) { cells.extent == box.extent }

  frame = box.with_margin(map.extent)
  Selection {
    map,
    mask,
    box,
    frame,
    kinds: KindSet.where(kind => kind != air.kind and not skip.has(kind)),
    traits: Traits.new(table, Orientation {}),
    sizes,
  }
}

pub fn Selection.check_unchanged(self) {
  @map.check_unchanged()
  if @mask is some(mask) { mask.check_unchanged() }
}

// What one core reads the map's two planes and the mask through.
pub data Windows { kinds: Window, states: Window, mask: Window? }

pub fn Selection.windows(self) -> Windows {
  ahead = @sizes.piece_bytes
  Windows {
    kinds: @map.window(ahead),
    states: @map.window(ahead),
    mask: if @mask is some(mask) { mask.window(ahead) } else { none },
  }
}
