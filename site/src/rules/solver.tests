import ./grid { Turn }
import ./layout { at, fits, standings }
import ./letter { Letter, Postscript, Subject }
import ./sheet { Paper, small_letter, small_sheet, write_out }

const plenty = 10_000_000

test "it finds a layout that fits" {
  found = solve(small_sheet(), [none, none], plenty) else panic("there is one")
  expect fits(small_sheet(), found)
}

test "it leaves a fixed postscript where it is" {
  found = solve(small_sheet(), [none, at(9, 4, 3)], plenty) else panic("there is one")
  expect found[1] == at(9, 4, 3) and fits(small_sheet(), found)
}

test "it gives up when its effort is spent" { expect solve(small_sheet(), [none, none], 0) is none }

// Every place where a postscript is on the paper and clear of the letter, found the slow way.
fn clear_places(sheet: Sheet, index: Int) -> List<Placement> {
  var places = List<Placement>()
  for cell in sheet.area.cells() {
    for turn in Turn.all {
      for width in 2..=6 {
        cells = sheet.pieces[index].cells(at(cell.x, cell.y, width, turn))
        if cells.all(it => sheet.area.has(it) and not sheet.taken.has(it)) {
          places.push(at(cell.x, cell.y, width, turn))
        }
      }
    }
  }

  places
}

test "it finds a layout just when trying every pair of places does" {
  set_time_limit(120s)
  var outcomes = Set<Bool>()
  for subject in [Subject.passage(1), :passage(2), :postscript(0)] {
    for left in 0..=1 {
      postscripts: List<Postscript> = [
        Postscript { text: "He ate my hat.", subject: :passage(1) },
        Postscript { text: "And yours.", subject },
      ]
      paper = Paper { line_width: 6, top: 0, right: 3, bottom: 0, left }
      sheet = write_out(Letter { ..small_letter(), postscripts }, paper) else panic("it suits")
      firsts = clear_places(sheet, 0).filter(it => standings(sheet, [it, none])[0] == :settled)
      seconds = clear_places(sheet, 1)
      is_possible = firsts.any(first => seconds.any(second => fits(sheet, [first, second])))

      found = solve(sheet, [none, none], plenty)
      expect (found is some(it) and fits(sheet, it)) == is_possible
      expect (found is none) == not is_possible
      outcomes.add(is_possible)
    }
  }

  expect outcomes.size == 2
}
