// Suggests a place for one postscript, keeping as much of the player's own work as it can.
import ./grid { Placement }
import ./layout { Layout, fits, footprints, standings }
import ./puzzle { Puzzle }
import ./sheet { Sheet }
import ./solver

const effort_per_try = 200_000

// A hint `is_a_rethink` if its postscript is already in place, but seems to be in the others' way.
pub data Hint { piece: Int, placement: Placement, is_a_rethink: Bool = false }

// Returns none if the puzzle is already solved.
pub fn hint_for(puzzle: Puzzle, layout: Layout) -> Hint? {
  if fits(puzzle.sheet, layout) { return none }
  goal = goal_near(puzzle, layout)

  // A postscript that's about another comes after it, so the first that differs has its subject.
  for piece, place in goal {
    if place == layout[piece] { continue }
    is_a_rethink = standings(puzzle.sheet, layout)[piece] == :settled
    return Hint { piece, placement: try place, is_a_rethink }
  }

  none
}

// A solution that keeps every postscript that's in place, or else all but one, or else any
// solution.
fn goal_near(puzzle: Puzzle, layout: Layout) -> Layout {
  claim fits(puzzle.sheet, result)

  judged = standings(puzzle.sheet, layout)
  kept = List.filled_by(layout.size, i => if judged[i] == :settled { layout[i] } else { none })
  if is_part_of(kept, puzzle.solution) { return puzzle.solution }
  if completed(puzzle.sheet, kept) is some(goal) { return goal }

  for dropped, place in kept {
    if place is none { continue }
    var fewer = copy kept
    fewer[dropped] = none
    if completed(puzzle.sheet, fewer) is some(goal) { return goal }
  }

  puzzle.solution
}

fn is_part_of(layout: Layout, solution: Layout) -> Bool {
  for i, place in layout {
    if place is not none and place != solution[i] { return false }
  }

  true
}

fn completed(sheet: Sheet, fixed: Layout) -> Layout? {
  found = try solver.solve(sheet, fixed, effort_per_try)
  if fits(sheet, found) { found } else { none }
}

// A hint stays while the player works toward it. It's spent once they've followed it, found a place
// of their own for its postscript, or cleared the sheet.
pub fn Hint.is_spent(self, sheet: Sheet, layout: Layout) -> Bool {
  layout[@piece] == @placement
    or (not @is_a_rethink and standings(sheet, layout)[@piece] == :settled)
    or layout.all(place => place is none)
    or fits(sheet, layout)
}

// The layout with the hint taken. Any postscript that was in its way goes back to the desk.
pub fn Hint.applied_to(self, sheet: Sheet, layout: Layout) -> Layout {
  cells = sheet.pieces[@piece].cells(@placement)
  prints = footprints(sheet, layout)
  List.filled_by(layout.size, i => {
    if i == @piece {
      some(@placement)
    } else if prints[i].any(cell => cells.has(cell)) {
      none
    } else {
      layout[i]
    }
  })
}
