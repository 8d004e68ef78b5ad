// A letter that's known to be solvable.
import ./layout { Layout, fits }
import ./letter { Letter }
import ./sheet { Paper, Sheet, write_out }

// The page can only play or share a Puzzle, and other files can only get one from `Puzzle.of`. So
// no letter is ever offered without a layout that fits it, wherever that letter came from.
pub type Puzzle {
  pub readonly letter: Letter,
  pub readonly paper: Paper,
  pub readonly sheet: Sheet,
  pub readonly solution: Layout,
}
  claim write_out(@letter, @paper) == @sheet
  claim not @solution.is_empty() and fits(@sheet, @solution)

pub fn Puzzle.of(letter: Letter, paper: Paper, solution: Layout) -> Puzzle? {
  claim (result is not none)
    == (write_out(letter, paper) is some(it) and not solution.is_empty() and fits(it, solution))
  claim if result is some(puzzle) {
    puzzle.letter == letter and puzzle.paper == paper and puzzle.solution == solution
  }

  written = try write_out(letter, paper)
  if solution.is_empty() or not fits(written, solution) { return none }
  Puzzle { letter, paper, sheet: written, solution }
}
