// Cuts the map's file into stretches, for the cores to write.
import ../geometry { Point, Span }
import ../grid
import ./planning { Plan, between }
import ./setup { Paste }

part proofs/write_stretches

// One core's job. `layers` includes those of the building that fall in these bytes of the file.
pub data Stretch { bytes: Span, layers: Span = Span { from: 0, to: 0 }, is_written: Bool = false }

// It has the layers of all the building's cells that fall in it.
pub spec fn Stretch.has_its_layers(self, paste: Paste) -> Bool {
  ys = paste.overlap.y
  if @layers.size() == 0 {
    ys.size() == 0 or @bytes.to <= start_of(paste, ys.from) or @bytes.from >= start_of(paste, ys.to)
  } else {
    start_of(paste, @layers.from) <= @bytes.from and @bytes.to <= start_of(paste, @layers.to)
  }
}

pub spec fn start_of(paste: Paste, y: Int) -> Int {
  grid.header_size + paste.inputs.map.extent.number(0, 2 * (y + paste.at.y), 0)
}

// How many of these stretches are the first to write this byte of the file.
spec fn first_writes(stretches: [Stretch], at: Int) -> Int {
  stretches.sum(stretch => if stretch.is_written { 0 } else { stretch.bytes.times(at) })
}

// These include the header.
pub fn stretches_below(paste: Paste) -> List<Stretch> {
  claim every stretch in result { stretch.has_its_layers(paste) }
  claim every at: Int { first_writes(result, at) == bytes_below(paste).times(at) }

  plain_stretches(paste, bytes_below(paste))
}

fn bytes_below(paste: Paste) -> Span {
  Span { from: 0, to: layer_offset(paste, paste.overlap.y.from) }
}

// What's left to copy once the layers below the building have been.
pub fn later_stretches(paste: Paste, plan: Plan) -> List<Stretch> {
  // With those below, they write each byte of the map once. Only `is_written` goes over one again.
  claim every at: Int {
    bytes_below(paste).times(at) + first_writes(result, at)
      == if 0 <= at < paste.map().size() { 1 } else { 0 }
  }

  claim every stretch in result { stretch.has_its_layers(paste) }
  claim every at in 0..bytes_below(paste).to {
    if plan.removes(paste, at) {
      any stretch in result { stretch.is_written and stretch.bytes.has(at) }
    }
  }

  var stretches = stretches_again(paste, plan)
  stretches.append(stretches_beside(paste))
  above = Span { from: layer_offset(paste, paste.overlap.y.to), to: paste.map().size() }
  stretches.append(plain_stretches(paste, above))
  stretches
}

// An object that's removed may reach down into what has been written already.
fn stretches_again(paste: Paste, plan: Plan) -> List<Stretch> {
  claim every stretch in result { stretch.is_written and stretch.has_its_layers(paste) }
  claim every at in 0..bytes_below(paste).to {
    if plan.removes(paste, at) {
      any stretch in result { stretch.bytes.has(at) }
    }
  }

  below = stretches_below(paste)
  prove every at in 0..bytes_below(paste).to {
    any stretch in below { stretch.bytes.has(at) }
  } by {
    is_in_a_stretch(below, at)
  }

  var again = List<Stretch>()
  for done, stretch in below {
    invariant every i in 0..done {
      every at in below[i].bytes.from..below[i].bytes.to {
        if plan.removes(paste, at) {
          any each in again { each.bytes.has(at) }
        }
      }
    }

    if removes_any(paste, plan, stretch.bytes) {
      again.push(Stretch { ..stretch, is_written: true })
    }
  }

  again
}

fn removes_any(paste: Paste, plan: Plan, bytes: Span) -> Bool {
  claim every at in bytes.from..bytes.to {
    if plan.removes(paste, at) { result }
  }

  area = paste.map().extent.area()
  not between(plan.removed, bytes.from, bytes.to).is_empty()
    or not between(plan.removed, bytes.from - area, bytes.to - area).is_empty()
}

// Where the map's file has the layer that this one of the building lands in. A building that misses
// the map counts as being over it.
fn layer_offset(paste: Paste, y: Size) -> Size {
  if paste.overlap.y.size() == 0 { return paste.map().size() }
  grid.layer_offset(paste.map().extent, y + paste.at.y)
}

fn plain_stretches(paste: Paste, bytes: Span) -> List<Stretch> {
  claim every stretch in result {
    stretch.layers.size() == 0 and bytes.from <= stretch.bytes.from and stretch.bytes.to <= bytes.to
  }

  claim every at: Int { first_writes(result, at) == bytes.times(at) }

  bytes.pieces(paste.sizes.job_bytes).map(piece => Stretch { bytes: piece })
}

// A large layer of the map is shared among cores only if that's worth each of them turning the
// building's layer for itself. This is how many times larger a share has to be.
const least_share = 16

// The stretches of one batch all have its layers, so a core prepares those once. That goes through
// all of the batch's notes, and there may be millions.
fn stretches_beside(paste: Paste) -> List<Stretch> {
  spec start = layer_offset(paste, paste.overlap.y.from)
  claim every at: Int {
    first_writes(result, at)
      == if start <= at < layer_offset(paste, paste.overlap.y.to) { 1 } else { 0 }
  }

  claim every stretch in result { stretch.has_its_layers(paste) }

  height = paste.batch_height
  share = max(paste.sizes.job_bytes, least_share * paste.extent.area())
  var stretches = List<Stretch>(), y = paste.overlap.y.from
  while y < paste.overlap.y.to {
    invariant paste.overlap.y.from <= y <= paste.overlap.y.to and start <= layer_offset(paste, y)

    layers = Span { from: y, to: min(y + height - y % height, paste.overlap.y.to) }
    bytes = Span { from: layer_offset(paste, layers.from), to: layer_offset(paste, layers.to) }
    shares = bytes.pieces(share).map(piece => Stretch { bytes: piece, layers })
    prove every at: Int { first_writes(shares, at) == bytes.times(at) }
    stretches.append(shares)
    y = layers.to
  }

  stretches
}
