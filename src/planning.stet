// Settles what the survey found, and so decides all that a paste leaves out, removes and lists.
import ./geometry { Point }
import ./grid
import ./listing { Note }
import ./map_objects { MapObjects }
import ./objects { Finder, PartGrid }
import ./parts { Parts }
import ./placing { Paste }
import ./settling { Settler }
import ./slab
import ./survey { Findings }
import ./troubles { has_found_all }

pub type Plan {
  // The list, in two halves, each with a List for each batch of the building's layers. An object's
  // notes are all in the batch where it starts.
  pub inside: List<List<Note>> = [],
  pub outside: List<List<Note>> = [],

  // The building's cells that are left out with their objects, in order.
  pub readonly parts_left_out: List<Size> = [],

  // Where the map's file has the kind of each block that's removed, in order.
  pub readonly removed: List<Size> = [],

  // The building's parts, for the claims to talk about.
  pub readonly building: ProofOnly<PartGrid?> = proof_only(none),
}
  claim is_in_order(@parts_left_out) and is_in_order(@removed)

pub fn Plan.empty() -> Plan { Plan {} }

pub spec fn is_in_order(numbers: [Size]) -> Bool {
  every j in 0..numbers.size {
    every i in 0..j { numbers[i] <= numbers[j] }
  }
}

pub fn plan(paste: Paste, take findings: List<Findings>) -> Plan {
  // Each object is pasted whole or left out whole.
  claim if succeeds {
    result.building is some(building)
      and every at: Point { settling.is_settled(building, result.parts_left_out, at) }
  }

  var building = Parts.new(slab.batch_height(paste.extent, paste.sizes) * paste.extent.area())
  var blocked = List<List<Note>>(), inside = List<List<Note>>(), outside = List<List<Note>>()
  var covering = List<Size>(), map_pages = Set<Size>()
  for found in take findings {
    building.add(take found.parts)
    blocked.push(take found.blocked_parts)
    inside.push(take found.inside)
    outside.push(take found.outside)
    covering.extend(found.covering)
    map_pages.extend(found.map_pages)
  }

  var finder = Finder.new(PartGrid { parts: building, extent: paste.extent, known: paste.traits })
  var starts = troubles.find_starts(edit finder, paste.overlap)
  spec starts_found = starts
  starts.inside.append(covering)
  starts.inside.sort_by_int(cell => cell)
  starts.outside.sort_by_int(cell => cell)
  var settler = Settler {
    finder: Finder.new(finder.into_grid()),
    blocked,
    map: MapObjects.new(paste, map_pages.keys()),
  }

  settler.settle_among(paste, starts.inside, edit inside)
  settler.settle_among(paste, starts.outside, edit outside)
  prove has_found_all(settler.finder, starts_found.inside)
    and has_found_all(settler.finder, starts_found.outside)
  proof settling.all_are_settled(settler)
  spec settled = settler

  var parts_left_out = take settler.left_out, removed = List<Size>()
  map = paste.map().extent
  for notes in inside {
    for note in notes {
      if note.reason is :removed { removed.push(grid.kind_offset(map, map.point(note.cell))) }
    }
  }

  parts_left_out.sort_by_int(cell => cell)
  removed.sort_by_int(offset => offset)
  Plan { inside, outside, parts_left_out, removed, building: proof_only(settled.finder.grid) }
}
