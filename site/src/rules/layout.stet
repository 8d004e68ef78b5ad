// Judges where the postscripts have been put.
import ./grid { Cell, Placement }
import ./sheet { Sheet }

// Where each postscript is, or none for one that's still on the desk.
pub type Layout = List<Placement?>

// How one postscript is doing. If several faults apply, it has the first of them.
pub type Standing = waiting | off_paper | overlapping | astray | settled

// The cells that each postscript covers. One that's on the desk has none.
pub fn footprints(sheet: Sheet, layout: [Placement?]) -> List<List<Cell>> {
  require layout.size == sheet.pieces.size
  claim result.size == layout.size
  claim every i in 0..layout.size {
    match layout[i] {
      some(placement) => result[i] == sheet.pieces[i].cells(placement)
      none => result[i].is_empty()
    }
  }

  var prints = List<List<Cell>>()
  for i, place in layout {
    prints.push(if place is some(placement) { sheet.pieces[i].cells(placement) } else { [] })
  }

  prints
}

// What the puzzle asks of one postscript, said as plainly as it can be.
pub spec fn is_settled(sheet: Sheet, prints: [List<Cell>], index: Int) -> Bool {
  is_on_paper = every cell in prints[index] { sheet.area.has(cell) }
  is_clear_of_letter = every cell in prints[index] { not sheet.taken.has(cell) }
  is_clear_of_others = every other in 0..prints.size {
    other == index or every cell in prints[index] { not prints[other].has(cell) }
  }

  is_beside_subject = match sheet.pieces[index].subject {
    :passage(n) => 0 <= n < sheet.passages.size and share_an_edge(prints[index], sheet.passages[n])
    :postscript(n) => 0 <= n < prints.size and share_an_edge(prints[index], prints[n])
  }

  is_on_paper and is_clear_of_letter and is_clear_of_others and is_beside_subject
}

spec fn share_an_edge(these: [Cell], those: [Cell]) -> Bool {
  any a in these {
    any b in those {
      (a.x == b.x and (a.y == b.y + 1 or b.y == a.y + 1))
        or (a.y == b.y and (a.x == b.x + 1 or b.x == a.x + 1))
    }
  }
}

// The cells of whatever a postscript comments on.
pub fn subject_cells(sheet: Sheet, prints: [List<Cell>], index: Int) -> List<Cell> {
  match sheet.pieces[index].subject {
    :passage(number) => sheet.passages.get(number) else []
    :postscript(number) => prints.get(number) else []
  }
}

// Whether something other than this postscript is in the cell.
pub fn is_blocked(sheet: Sheet, prints: [List<Cell>], index: Int, cell: Cell) -> Bool {
  if sheet.taken.has(cell) { return true }
  for other in 0..prints.size {
    if other != index and prints[other].has(cell) { return true }
  }

  false
}

pub fn standing(sheet: Sheet, prints: [List<Cell>], index: Int) -> Standing {
  require 0 <= index < prints.size and prints.size == sheet.pieces.size
  claim (result == :settled) == is_settled(sheet, prints, index)

  cells = prints[index]
  if cells.is_empty() { return :waiting }
  if not cells.all(cell => sheet.area.has(cell)) { return :off_paper }
  if cells.any(cell => is_blocked(sheet, prints, index, cell)) { return :overlapping }

  subject = subject_cells(sheet, prints, index)
  if cells.any(cell => subject.any(it => it.is_beside(cell))) { :settled } else { :astray }
}

pub fn standings(sheet: Sheet, layout: [Placement?]) -> List<Standing> {
  require layout.size == sheet.pieces.size
  claim result.size == layout.size
  claim every i in 0..layout.size {
    (result[i] == :settled) == is_settled(sheet, footprints(sheet, layout), i)
  }

  prints = footprints(sheet, layout)
  List.filled_by(layout.size, index => standing(sheet, prints, index))
}

// Whether the puzzle is solved.
pub fn fits(sheet: Sheet, layout: [Placement?]) -> Bool {
  claim result
    == (layout.size == sheet.pieces.size
      and every i in 0..layout.size { is_settled(sheet, footprints(sheet, layout), i) })

  // A letter never counts as finished with an afterthought left out.
  claim if result {
    every place in layout { place is not none }
  }

  layout.size == sheet.pieces.size and standings(sheet, layout).all(it => it == :settled)
}

// The layout in which every postscript is still on the desk.
pub fn blank_layout(sheet: Sheet) -> Layout { List.filled(sheet.pieces.size, none) }

// The cells where a postscript is off the paper or on top of something, each listed once.
pub fn clashes(sheet: Sheet, prints: [List<Cell>]) -> List<Cell> {
  var found = List<Cell>()
  for index, cells in prints {
    for cell in cells {
      is_clash = not sheet.area.has(cell) or is_blocked(sheet, prints, index, cell)
      if is_clash and not found.has(cell) { found.push(cell) }
    }
  }

  found
}
