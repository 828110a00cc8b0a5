import ./reader { read_chart }

test "a chart and its mirror image are drawn with their rows and columns" {
  chart = read_chart("A B\n C       D\n\n   E")
  expect draw(chart).lines() == [
    "                        1",
    "      1 2 3 4 5 6 7 8 9 0",
    "  1   A   B",
    "  2     C               D",
    "  3",
    "  4         E",
  ]
  expect draw(chart.mirrored()).lines()[2..]
    == ["  1                 B   A", "  2   D               C", "  3", "  4               E"]
}
