import ./layout { at }
import ./sheet { small_letter, small_paper }

pub fn small_puzzle() -> Puzzle {
  Puzzle.of(small_letter(), small_paper, [at(5, 3, 6), at(9, 4, 3)]) else panic("this one fits")
}

test "there's no puzzle without a layout that fits" {
  expect small_puzzle().sheet.pieces.size == 2
  expect Puzzle.of(small_letter(), small_paper, [at(5, 3, 6), at(9, 5, 3)]) is none
  expect Puzzle.of(small_letter(), Paper { ..small_paper, top: 2 }, small_puzzle().solution) is none
  expect Puzzle.of(Letter { ..small_letter(), postscripts: [] }, small_paper, []) is none
}
