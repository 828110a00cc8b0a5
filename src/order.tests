fn red(row: Int, column: Int) -> Bead { Bead { place: Place { row, column }, color: 'R' } }

test "only an earlier bead in the next column gives support" {
  expect find_unsupported([]).is_empty()
  expect find_unsupported([red(2, 2), red(1, 1), red(1, 3), red(3, 1), red(3, 3)]).is_empty()
  expect find_unsupported([red(1, 1), red(3, 1), red(1, 3), red(2, 2)]) == [1, 2]
}
