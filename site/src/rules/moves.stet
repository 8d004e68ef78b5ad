// The ways to shift, turn and reshape one postscript. None of them cares what's in the way.
import ./block { shape_widths }
import ./grid { Area, Cell, Placement, bounds, clockwise }
import ./piece { Piece }

// A postscript is about this wide while it's on the desk.
const resting_width = 6

// The widths that give a piece its different shapes on this paper, from the narrowest up.
pub fn widths(piece: Piece, paper: Area) -> List<Int> {
  shape_widths(piece.words, max(max(paper.width, paper.height), block.narrowest(piece.words)))
}

pub fn nearest_width(piece: Piece, paper: Area, wanted: F64) -> Int {
  widths(piece, paper).min_by(width => (F64(width) - wanted).abs())
    else panic("a piece has a shape at its narrowest")
}

pub fn width_at_rest(piece: Piece, paper: Area) -> Int {
  nearest_width(piece, paper, F64(resting_width))
}

pub fn shifted(placement: Placement, by: Cell) -> Placement {
  Placement { ..placement, start: placement.start.plus(by) }
}

// An upright piece at its resting width, with its middle at this cell.
pub fn centered_on(piece: Piece, paper: Area, middle: Cell) -> Placement {
  width = width_at_rest(piece, paper)
  start = middle.minus(Cell { x: width / 2, y: piece.block(width).lines.size / 2 })
  Placement { width, turn: :upright, start }
}

// A quarter turn clockwise about the piece's middle. Four of them bring it back to where it was.
pub fn turned(piece: Piece, placement: Placement) -> Placement {
  before = bounds(piece.cells(placement))
  swung = Placement { ..placement, turn: clockwise(placement.turn) }
  after = bounds(piece.cells(swung))
  slack = (before.width - before.height) / 2
  shifted(swung, Cell { x: before.x + slack - after.x, y: before.y - slack - after.y })
}

// Slides a piece back over the edge of the paper. One that's too long keeps its top or left end on.
pub fn kept_on(paper: Area, piece: Piece, placement: Placement) -> Placement {
  area = bounds(piece.cells(placement))
  x = max(0, min(area.x, paper.width - area.width))
  y = max(0, min(area.y, paper.height - area.height))
  shifted(placement, Cell { x: x - area.x, y: y - area.y })
}
