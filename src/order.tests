fn red(row: Int, column: Int) -> Bead { Bead { place: Place { row, column }, color: 'R' } }

test "an order can't skip, repeat, invent or recolor a bead" {
  (a, b) = (red(1, 1), red(2, 2))
  expect picks_up_each_once([b, a], [a, b])
  expect not picks_up_each_once([a], [a, b])
  expect not picks_up_each_once([a, a], [a, b])
  expect not picks_up_each_once([a, b, b], [a, b])
  expect not picks_up_each_once([a, red(3, 1)], [a, b])
  expect not picks_up_each_once([a, Bead { ..b, color: 'G' }], [a, b])
}

test "only an earlier bead in the next column gives support" {
  expect find_unsupported([]).is_empty()
  expect find_unsupported([red(2, 2), red(1, 1), red(1, 3), red(3, 1), red(3, 3)]).is_empty()
  expect find_unsupported([red(1, 1), red(3, 1), red(1, 3), red(2, 2)]) == [1, 2]
}
