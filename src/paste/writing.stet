// The third pass of a paste. It copies the map's file, and carries out the plan on the way. A core
// takes one of write_stretches.stet's stretches at a time, has write_layers.stet prepare the
// building's layers for it, and then writes the pieces that write_pieces.stet makes.
import ../draft { Draft }
import ./guarantees { is_new_map }
import ./planning { Plan }
import ./setup { Contents, Layers, Paste }
import ./write_layers { are_prepared, prepare }
import ./write_pieces { make_piece }
import ./write_stretches { Stretch }

// It keeps the layers that it last prepared, so all of its stretches have to be of one plan.
pub type Writer { turned: Layers, piece: List<u8> = [] }

pub spec fn Writer.is_for(self, paste: Paste) -> Bool { @turned.are_for(paste) }

pub spec fn Writer.has_kept(self, paste: Paste, plan: Plan, files: Contents) -> Bool {
  are_prepared(@turned, paste, plan, files, @turned.building.layers)
}

pub fn Writer.new(paste: Paste) -> Writer {
  claim result.is_for(paste)
  claim every plan: Plan {
    every files: Contents { result.has_kept(paste, plan, files) }
  }

  Writer { turned: paste.new_layers() }
}

pub fn Writer.write_stretch(edit self, paste: Paste, plan: Plan, stretch: Stretch, out: Draft) {
  // It gives the draft each of the stretch's bytes and no others, and `write` is given none twice.
  claim if succeeds {
    every at in stretch.bytes.from..stretch.bytes.to { has_given(at) }
  }

  claim before Draft.write(_, at, piece) {
    not stretch.is_written
      and stretch.bytes.from <= at
      and at + piece.size <= stretch.bytes.to
      and every Draft.write(_, earlier, bytes) returned _ { earlier + bytes.size <= at }
  }

  // What it gives is the new map.
  spec is_sound = (old self).is_for(paste) and stretch.has_its_layers(paste)
  claim if succeeds and is_sound { @is_for(paste) }
  claim every files: Contents {
    if succeeds and is_sound and paste.has_read(files) and (old self).has_kept(paste, plan, files) {
      @has_kept(paste, plan, files)
    }
  }

  claim before give(_, _, at, piece) {
    every files: Contents {
      if is_sound and paste.has_read(files) and (old self).has_kept(paste, plan, files) {
        is_new_map(paste, plan, files, at, piece)
      }
    }
  }

  if stretch.layers.size() > 0 and stretch.layers != @turned.building.layers {
    prepare(paste, plan, stretch.layers, edit @turned)
  }

  step = paste.sizes.piece_bytes
  var at = stretch.bytes.from
  while at < stretch.bytes.to {
    // Pieces end where the system's pages do.
    size = min(step - at % step, stretch.bytes.to - at)
    @piece.grow_to(size, 0)
    edit piece = @piece[..size]
    make_piece(paste, plan, stretch, @turned, at, edit piece)
    give(out, stretch, at, piece)
    at += size
  }
}

inline fn give(out: Draft, stretch: Stretch, at: Size, piece: [u8]) {
  if stretch.is_written { out.overwrite(at, piece) } else { out.write(at, piece) }
}

spec fn has_given(offset: Int) -> Bool {
  (any Draft.write(_, at, piece) returned _ { at <= offset < at + piece.size })
    or any Draft.overwrite(_, at, piece) returned _ { at <= offset < at + piece.size }
}
