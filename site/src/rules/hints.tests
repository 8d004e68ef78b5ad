import random
import ./layout { at, blank_layout }
import ./options { options_for }
import ./postbag { episodes }
import ./puzzle { small_puzzle }

test "a solved puzzle needs no hint" {
  expect hint_for(small_puzzle(), small_puzzle().solution) is none
}

test "a hint builds on the player's own good move, though the stored solution differs" {
  layout: Layout = [at(1, 1, 6, :downward), none]
  hint = hint_for(small_puzzle(), layout) else panic("it isn't solved")
  after = hint.applied_to(small_puzzle().sheet, layout)
  expect after[0] == layout[0] and fits(small_puzzle().sheet, after)
}

test "taking a hint sends back whatever was in its way" {
  hint = Hint { piece: 0, placement: at(5, 3, 6) }
  expect hint.applied_to(small_puzzle().sheet, [none, at(9, 3, 3)]) == [at(5, 3, 6), none]
  expect hint.applied_to(small_puzzle().sheet, [none, at(9, 4, 3)]) == [at(5, 3, 6), at(9, 4, 3)]
}

test "hints alone finish every letter, from a blank sheet or from a muddle" {
  set_time_limit(120s)
  puzzle = episodes[each(0..episodes.size)].puzzle()
  seed = each(0..5)
  var rng = random.new(seed), layout = blank_layout(puzzle.sheet)
  if seed > 0 {
    for i, piece in puzzle.sheet.pieces {
      layout[i] = rng.choice(options_for(puzzle.sheet, piece))?.placement
    }
  }

  for _ in 0..2 * layout.size {
    layout = (hint_for(puzzle, layout) else break).applied_to(puzzle.sheet, layout)
  }

  expect fits(puzzle.sheet, layout)
}
