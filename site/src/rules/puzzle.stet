// A letter that's known to be solvable.
import ./grid { Cell }
import ./layout { Layout, fits }
import ./letter { Letter }
import ./pen { is_inked }
import ./sheet { Paper, Sheet, write_out }

// The page can only play or share a Puzzle, and other files can only get one from `Puzzle.of`. So
// no letter is ever offered without a layout that fits it, wherever that letter came from.
pub type Puzzle {
  pub readonly letter: Letter,
  pub readonly paper: Paper,
  pub readonly sheet: Sheet,
  pub readonly solution: Layout,
}
  claim write_out(@letter, @paper) == @sheet
  claim not @solution.is_empty() and fits(@sheet, @solution)

pub fn Puzzle.of(letter: Letter, paper: Paper, solution: Layout) -> Puzzle? {
  claim (result is not none)
    == (write_out(letter, paper) is some(it) and not solution.is_empty() and fits(it, solution))
  claim if result is some(puzzle) {
    puzzle.letter == letter and puzzle.paper == paper and puzzle.solution == solution
  }

  written = try write_out(letter, paper)
  if solution.is_empty() or not fits(written, solution) { return none }
  Puzzle { letter, paper, sheet: written, solution }
}

// However a letter is finished, no postscript covers any part of its words, signature or stamp.
pub proof fn nothing_is_written_over(puzzle: Puzzle, layout: Layout, index: Int, cell: Cell) {
  require fits(puzzle.sheet, layout) and 0 <= index < layout.size

  spec sheet = puzzle.sheet
  claim if layout[index] is some(placement) and sheet.pieces[index].cells(placement).has(cell) {
    not sheet.signature.has(cell)
      and not sheet.stamp.has(cell)
      and every words in sheet.writing { not is_inked(words, cell) }
  }
}
