import ./block
import ./grid { Turn, picture }
import ./letter { Letter }
import ./sheet { Paper, small_letter, small_sheet, write_out }

// The small sheet, whose first postscript is about passage 1, and whose second is about the first.
//
//     0123456789AB
//   0 .........$$$
//   1 ..000....$$$
//   2 ..1111112$$$
//   3 ..22........
//   4 ..3333......
//   5 .......44...
//   6 .......44...
//   7 .......44...
//   8 ............
pub fn at(x: Int, y: Int, width: Int, turn: Turn = :upright) -> Placement {
  Placement { width, turn, start: Cell { x, y } }
}

fn judged(first: Placement?, second: Placement? = none) -> List<Standing> {
  standings(small_sheet(), [first, second])
}

// The words of "PS He ate my hat." are 26, 26, 29, 29 and 33 wide, and of "PPS And yours." 36, 36
// and 49.
test "a piece's shape follows its width, and stops narrowing at its longest word" {
  piece = small_sheet().pieces[0]
  expect picture(piece.cells(at(0, 0, 6))) == ["######"]
  expect picture(piece.cells(at(0, 0, 5))) == ["#####", "##..."]
  expect picture(piece.cells(at(0, 0, 3))) == ["###", "###", "##."]
  expect picture(small_sheet().pieces[1].cells(at(0, 0, 1))) == ["###", "###"]
}

test "a postscript is settled only on the paper, in the clear and touching its passage" {
  expect judged(none) == [:waiting, :waiting]
  expect judged(at(5, 3, 6))[0] == :settled
  expect judged(at(1, 1, 6, :downward))[0] == :settled
  expect judged(at(7, 3, 6))[0] == :off_paper
  expect judged(at(3, 3, 6))[0] == :overlapping
  expect judged(at(6, 4, 6))[0] == :astray
}

test "a corner isn't a touch, and nor is the wrong sentence" {
  expect judged(at(1, 3, 6, :downward))[0] == :astray
}

test "every cell of a sentence can be touched, on both sides of a short form" {
  written = Letter { ..small_letter(), greeting: "", body: "Come at 7 p.m. on Friday. Bring cake." }
  paper = Paper { line_width: 16, top: 1, right: 3, bottom: 1, left: 0 }
  sheet = write_out(written, paper) else panic("it suits")
  bring = sheet.words()[6]
  expect bring.word.text == "Bring" and bring.line == 1

  // A postscript of one cell, just above the line.
  for x in 0..16 {
    expect standing(sheet, [[Cell { x, y: 0 }], []], 0)
      == if x < bring.left / block.cell_size { :settled } else { :astray }
  }
}

test "the stamp and the signature are in the way too" {
  expect judged(at(4, 0, 6))[0] == :overlapping
  expect judged(at(2, 7, 6))[0] == :overlapping
}

test "two postscripts can't share a cell" {
  expect judged(at(5, 3, 6), at(9, 3, 3)) == [:overlapping, :overlapping]
}

test "a postscript about another has to touch that one" {
  expect judged(at(5, 3, 6), at(9, 4, 3)) == [:settled, :settled]
  expect judged(at(5, 3, 6), at(9, 5, 3)) == [:settled, :astray]
  expect judged(none, at(9, 4, 3)) == [:waiting, :astray]
}

test "a layout fits when every postscript is settled" {
  expect fits(small_sheet(), [at(5, 3, 6), at(9, 4, 3)])
  expect not fits(small_sheet(), [at(5, 3, 6), at(9, 5, 3)])
  expect not fits(small_sheet(), [at(5, 3, 6), none])
  expect not fits(small_sheet(), [at(5, 3, 6)])
}
