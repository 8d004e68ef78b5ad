// Draws cells as rows of text, from the top left corner of their bounds.
pub fn picture(cells: [Cell]) -> List<Text> {
  area = bounds(cells)
  List.filled_by(area.height, y => {
    List
      .filled_by(area.width, x => Cell { x: area.x + x, y: area.y + y })
      .map(cell => if cells.has(cell) { "#" } else { "." })
      .join("")
  })
}

fn placed(turn: Turn) -> List<Cell> {
  placement = Placement { width: 3, turn, start: Cell { x: 5, y: 7 } }
  shape(Block { words: [], lines: [3, 1] }).map(cell => placement.locate(cell))
}

test "a block turns clockwise about the cell that it starts in" {
  expect picture(placed(:upright)) == ["###", "#.."]
  expect picture(placed(:downward)) == ["##", ".#", ".#"]
  expect picture(placed(:upside_down)) == ["..#", "###"]
  expect picture(placed(:upward)) == ["#.", "#.", "##"]
  expect bounds(placed(:downward)) == Area { x: 4, y: 7, width: 2, height: 3 }
  expect bounds(placed(:upward)) == Area { x: 5, y: 5, width: 2, height: 3 }
}

test "each turn is a quarter more than the last" (turn: Turn) {
  expect clockwise(turn).degrees == (turn.degrees + 90) % 360
}

test "cells touch at an edge, and not at a corner" {
  cell = Cell { x: 2, y: 2 }
  around = Area { x: 0, y: 0, width: 5, height: 5 }.cells().filter(it => it.is_beside(cell))
  expect picture(around) == [".#.", "#.#", ".#."]
}
