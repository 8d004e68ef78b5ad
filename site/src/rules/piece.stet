// A postscript as a piece of the puzzle: the shape that it takes at each width, and where that
// lands.
import ./block { Block, Word, cell_size, is_wrapped_at, keeps_words, narrowest, wrap }
import ./grid { Cell, Placement }
import ./letter { Subject }

pub data Piece { words: List<Word>, subject: Subject }

// A piece stops narrowing at its longest word.
pub fn Piece.block(self, width: Int) -> Block {
  claim keeps_words(result, @words)
  claim is_wrapped_at(result, max(width, narrowest(@words)))

  wrap(@words, max(width, narrowest(@words)))
}

// Whether the writing on a line of the upright block gets as far as this cell.
spec fn reaches(block: Block, cell: Cell) -> Bool {
  cell.x >= 0 and any set in block.words {
    set.line == cell.y and cell.x * cell_size < set.left + set.word.width
  }
}

// The cells of the paper that the piece covers.
pub fn Piece.cells(self, placement: Placement) -> List<Cell> {
  spec block = @block(placement.width)

  // Every cell of the block's shape is among them, so no word escapes being judged.
  claim every cell in grid.shape(block) { result.has(placement.locate(cell)) }

  // There's no other, so the gaps in its ragged edge are free for something else.
  claim every covered in result {
    any cell in grid.shape(block) { covered == placement.locate(cell) }
  }

  grid.shape(@block(placement.width)).map(cell => placement.locate(cell))
}

// Wherever a piece is put and however it's turned, it covers just the cells that its words reach at
// that width. `placing_is_rigid` shows that `locate` is a plain turn and a shift.
pub proof fn covers_just_what_its_words_reach(piece: Piece, placement: Placement, cell: Cell) {
  claim piece.cells(placement).has(placement.locate(cell))
    == reaches(piece.block(placement.width), cell)
}

// At one width a piece has one shape, wherever it's put and however it's turned.
pub proof fn same_width_gives_same_shape(
  piece: Piece,
  here: Placement,
  there: Placement,
  cell: Cell,
) {
  claim if here.width == there.width {
    piece.cells(here).size == piece.cells(there).size
      and piece.cells(here).has(here.locate(cell)) == piece.cells(there).has(there.locate(cell))
  }
}
