import ./reader { read_chart }

test "a stray bead above the panel doesn't come first" {
  chart = read_chart("S\n\nR R   G\n R     G\nR R")
  expect find_pieces(chart).map(piece => piece.map(bead => "{bead.color}").join(""))
    == ["RRRRR", "GG", "S"]
}
