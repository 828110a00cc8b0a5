// What has to be true of the order in which beads are picked up, however that order was found.
import ./chart { Bead, Place, are_neighbors, has_bead_at }

// Whether a bead goes next to one that was picked up before it.
pub spec fn is_supported(order: [Bead], index: Int) -> Bool {
  require 0 <= index < order.size

  any earlier in 0..index { are_neighbors(order[earlier].place, order[index].place) }
}

// Whether `reported` has the index of every bead with nothing to hold it, once, and of no other.
// The very first bead needs nothing.
pub spec fn reports_unsupported(order: [Bead], reported: [Int]) -> Bool {
  reported.all(index => 0 < index < order.size)
    and reported.all_distinct(index => index)
    and every index in 1..order.size { reported.has(index) == not is_supported(order, index) }
}

// Whether no more of the chart could be joined to the beads that have been picked up.
pub spec fn is_finished(picked: [Bead], charted: [Bead]) -> Bool {
  opaque
  every done in picked {
    every bead in charted {
      if are_neighbors(done.place, bead.place) { has_bead_at(picked, bead.place) }
    }
  }
}

pub fn find_unsupported(order: [Bead]) -> List<Int> {
  claim reports_unsupported(order, result)

  var in_place = Set<Place>(), unsupported = List<Int>()
  for index, bead in order {
    invariant every place: Place {
      in_place.has(place) == any earlier in 0..index { order[earlier].place == place }
    }

    is_held = has_neighbor(bead.place, in_place)
    if index > 0 and not is_held { unsupported.push(index) }
    in_place.add(bead.place)
  }

  unsupported
}

fn has_neighbor(place: Place, in_place: Set<Place>) -> Bool {
  claim result == any other in in_place { are_neighbors(other, place) }

  place.neighbors().any(neighbor => in_place.has(neighbor))
}
