// Cells of the grid, and how a block is turned and put down on them.
import json { Json }
import ./block { Block }

// x goes across the paper and y goes down it, from the top left cell.
pub data Cell { x: Int, y: Int }
pub Cell is Json

pub fn Cell.plus(self, other: Cell) -> Cell { Cell { x: @x + other.x, y: @y + other.y } }
pub fn Cell.minus(self, other: Cell) -> Cell { Cell { x: @x - other.x, y: @y - other.y } }

// Cells touch along an edge. Meeting at a corner isn't enough.
pub fn Cell.is_beside(self, other: Cell) -> Bool {
  (@x - other.x).abs() + (@y - other.y).abs() == 1
}

// A rectangle of cells.
pub data Area { x: Int, y: Int, width: Int, height: Int }

pub fn Area.has(self, cell: Cell) -> Bool {
  @x <= cell.x < @x + @width and @y <= cell.y < @y + @height
}

pub fn Area.cells(self) -> List<Cell> {
  claim every cell: Cell {
    result.has(cell) == (@x <= cell.x < @x + @width and @y <= cell.y < @y + @height)
  }

  var cells = List<Cell>()
  for y in @y..@y + @height {
    for x in @x..@x + @width { cells.push(Cell { x, y }) }
  }

  cells
}

// The smallest area that holds all these cells.
pub fn bounds(cells: [Cell]) -> Area {
  (xs, ys) = (cells.map(it => it.x), cells.map(it => it.y))
  (x, y) = (xs.min() else 0, ys.min() else 0)
  Area { x, y, width: (xs.max() else -1) - x + 1, height: (ys.max() else -1) - y + 1 }
}

pub table Turn | degrees: Int | label: Str {
  upright      | 0            | "upright"
  downward     | 90           | "running down"
  upside_down  | 180          | "upside down"
  upward       | 270          | "running up"
}

pub Turn is Json

pub table clockwise(turn: Turn) -> Turn {
  :upright     => :downward
  :downward    => :upside_down
  :upside_down => :upward
  :upward      => :upright
}

pub fn Turn.apply(self, cell: Cell) -> Cell {
  match self {
    :upright => cell
    :downward => Cell { x: -cell.y, y: cell.x }
    :upside_down => Cell { x: -cell.x, y: -cell.y }
    :upward => Cell { x: cell.y, y: -cell.x }
  }
}

// Where a block is: how wide it's wrapped, which way it runs, and the cell that its first word
// starts in. The limits are far beyond any paper, and keep absurd numbers out of links and saves.
pub data Placement { width: Int, turn: Turn, start: Cell }
  where 1 <= width <= 999 and -999 <= start.x <= 999 and -999 <= start.y <= 999

pub Placement is Json

// Takes a cell of the upright block to its cell on the paper.
pub fn Placement.locate(self, cell: Cell) -> Cell { @start.plus(@turn.apply(cell)) }

fn row(y: Int, length: Int) -> List<Cell> {
  claim every cell: Cell { result.has(cell) == (cell.y == y and 0 <= cell.x < length) }

  var cells = List<Cell>()
  for x in 0..length { cells.push(Cell { x, y }) }

  cells
}

// The cells of a block when it's upright and starts at the top left cell.
pub fn shape(block: Block) -> List<Cell> {
  claim every cell: Cell {
    result.has(cell) == (0 <= cell.y < block.lines.size and 0 <= cell.x < block.lines[cell.y])
  }

  var cells = List<Cell>()
  for y, length in block.lines { cells.append(row(y, length)) }

  cells
}

// Putting a block down never stretches, squashes or mirrors it. Any two of its cells stay as far
// apart as they were, and "down a line" is always a quarter turn clockwise from "along the line".
pub proof fn placing_is_rigid(placement: Placement, a: Cell, b: Cell) {
  spec across = (placement.locate(a).x - placement.locate(b).x).abs()
  spec down = (placement.locate(a).y - placement.locate(b).y).abs()
  claim (across == (a.x - b.x).abs() and down == (a.y - b.y).abs())
    or (across == (a.y - b.y).abs() and down == (a.x - b.x).abs())

  spec along = placement.turn.apply(Cell { x: 1, y: 0 })
  claim placement.turn.apply(Cell { x: 0, y: 1 }) == Cell { x: -along.y, y: along.x }
}
