import ./grid { Turn }
import ./layout { at }
import ./sheet { small_sheet }

type Width = Int where 1 <= it <= 8
type Coordinate = Int where -20 <= it <= 30

// "PS He ate my hat." has words of 26, 26, 29, 29 and 33 units, which pair up at 3 cells.
fn hat() -> Piece { small_sheet().pieces[0] }

expect widths(hat(), small_sheet().area) == [2, 3, 4, 5, 6]
expect widths(hat(), Area { x: 0, y: 0, width: 3, height: 4 }) == [2, 3, 4]
expect nearest_width(hat(), small_sheet().area, 4.4) == 4
expect nearest_width(hat(), small_sheet().area, -50.0) == 2

test "a piece turns about its middle" {
  expect bounds(hat().cells(turned(hat(), at(2, 4, 6)))) == Area { x: 4, y: 2, width: 1, height: 6 }
}

test "four turns bring a piece back" (x: Coordinate, y: Coordinate, width: Width, turn: Turn) {
  var placement = at(x, y, width, turn)
  for _ in 0..4 { placement = turned(hat(), placement) }

  expect placement == at(x, y, width, turn)
}

test "a piece is slid onto the paper only if it's off" (
  x: Coordinate,
  y: Coordinate,
  width: Width,
  turn: Turn,
) {
  (paper, placement) = (small_sheet().area, at(x, y, width, turn))
  kept = kept_on(paper, hat(), placement)
  expect hat().cells(kept).all(cell => paper.has(cell))
  expect (kept == placement) == hat().cells(placement).all(cell => paper.has(cell))
}
