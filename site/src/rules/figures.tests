test "an outline steps in and out with the lines, just inside their cells" {
  expect corners([2, 1, 1, 3]).map(it => (it.x, it.y))
    == [(1, 1), (47, 1), (47, 23), (23, 23), (23, 73), (71, 73), (71, 95), (1, 95)]
  expect outline([1]) == "M1 5Q1 1 5 1L19 1Q23 1 23 5L23 19Q23 23 19 23L5 23Q1 23 1 19Z"
}

test "a run ends at a gap or at the end of a row" {
  cells = [(1, 0), (2, 0), (4, 0), (5, 1)].map(((x, y)) => Cell { x, y })
  expect runs(cells).map(it => (it.x, it.y, it.width)) == [(1, 0, 2), (4, 0, 1), (5, 1, 1)]
}

expect inks([:passage(3), :passage(1), :postscript(0), :passage(1), :passage(2)]) == [0, 1, 0, 1, 2]
expect inks([:passage(3), :passage(1), :postscript(1)]) == [0, 1, 1]
