// A postscript as a piece of the puzzle: the shape that it takes at each width, and where that
// lands.
import ./block { Block, Word, keeps_words, narrowest, wrap }
import ./grid { Cell, Placement }
import ./letter { Subject }

pub data Piece { words: List<Word>, subject: Subject }

// A piece stops narrowing at its longest word.
pub fn Piece.block(self, width: Int) -> Block {
  claim keeps_words(result, @words)

  wrap(@words, max(width, narrowest(@words)))
}

// The cells of the paper that the piece covers.
pub fn Piece.cells(self, placement: Placement) -> List<Cell> {
  // Every cell of the block's shape is among them, so no word escapes being judged.
  claim every cell in grid.shape(@block(placement.width)) { result.has(placement.locate(cell)) }

  grid.shape(@block(placement.width)).map(cell => placement.locate(cell))
}

// At one width a piece has one shape, wherever it's put and however it's turned. Each cell of that
// shape, and no other, is carried to the paper by `locate`, which `placing_is_rigid` shows to be a
// plain turn and a shift.
pub proof fn same_width_gives_same_shape(
  piece: Piece,
  here: Placement,
  there: Placement,
  cell: Cell,
) {
  claim if here.width == there.width {
    piece.cells(here).size == piece.cells(there).size
      and piece.cells(here).has(here.locate(cell)) == piece.cells(there).has(there.locate(cell))
  }
}
