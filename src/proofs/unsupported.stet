// Why two orders of one chart report as many beads.
//
// The first order's reports divide the chart into pieces. The second order can't get from one of
// those to another through beads that touch, so it has to begin afresh in each of them.
part of plan

spec fn is_reported_order(picked: [Bead], reported: [Int], charted: [Bead]) -> Bool {
  is_permutation(picked, charted)
    and order.reports_unsupported(picked, reported)
    and every index in reported { is_finished(picked[..index], charted) }
}

// Names a bead's piece by how many reports come after it.
spec fn piece_of(picked: [Bead], reported: [Int], place: Place) -> Int {
  opaque
  reported.count(index => 0 <= index <= picked.size and has_bead_at(picked[..index], place))
}

proof fn neighbors_share_piece(picked: [Bead], reported: [Int], charted: [Bead], a: Bead, b: Bead) {
  require every index in reported {
    0 <= index <= picked.size and is_finished(picked[..index], charted)
  }

  require charted.has(a), charted.has(b), are_neighbors(a.place, b.place)
  claim piece_of(picked, reported, a.place) == piece_of(picked, reported, b.place)
}

proof fn report_begins_new_piece(picked: [Bead], reported: [Int], earlier: Int, later: Int) {
  require picked.all_distinct(bead => bead.place),
    every index in reported { 0 < index < picked.size }
  require 0 <= earlier < later, reported.has(later)
  claim piece_of(picked, reported, picked[earlier].place)
    > piece_of(picked, reported, picked[later].place)
}

// Whatever is the same for beads that touch, each bead shares with one that begins afresh.
proof fn goes_back_to_a_beginning(
  picked: [Bead],
  reported: [Int],
  label: fn(Place) -> Int,
  index: Int,
) {
  require order.reports_unsupported(picked, reported), 0 <= index < picked.size
  require every a in picked {
    every b in picked {
      if are_neighbors(a.place, b.place) { label(a.place) == label(b.place) }
    }
  }

  decreases index
  claim any first in [0] + reported { label(picked[first].place) == label(picked[index].place) }

  if index > 0 and not reported.has(index) {
    if picked[..index].find_where(bead => are_neighbors(bead.place, picked[index].place))
        is some(earlier) {
      goes_back_to_a_beginning(picked, reported, label, earlier)
    }
  }
}

proof fn reports_no_more(a: [Bead], in_a: [Int], b: [Bead], in_b: [Int], charted: [Bead]) {
  require is_reported_order(a, in_a, charted), is_reported_order(b, in_b, charted)
  require charted.all_distinct(bead => bead.place)
  claim in_a.size <= in_b.size

  if in_a.size > 0 {
    (firsts, others) = ([0] + in_a, [0] + in_b)
    prove every one in b {
      every other in b {
        if are_neighbors(one.place, other.place) {
          piece_of(a, in_a, one.place) == piece_of(a, in_a, other.place)
        }
      }
    } by {
      if are_neighbors(one.place, other.place) {
        neighbors_share_piece(a, in_a, charted, one, other)
      }
    }

    begun = others.map(index => piece_of(a, in_a, b[index].place))
    prove every index, bead in b { begun.has(piece_of(a, in_a, bead.place)) } by {
      goes_back_to_a_beginning(b, in_b, place => piece_of(a, in_a, place), index)
    }

    prove every earlier in firsts {
      every later in firsts {
        if earlier < later {
          piece_of(a, in_a, a[earlier].place) > piece_of(a, in_a, a[later].place)
        }
      }
    } by {
      if earlier < later { report_begins_new_piece(a, in_a, earlier, later) }
    }

    named = firsts.map(index => piece_of(a, in_a, a[index].place))
    pigeonhole(named, name => name, begun)
  }
}
