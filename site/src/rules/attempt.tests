import ./draft { example }

// A claim that only the right letter is offered would also hold if none ever were.
test "a finished draft is searched for, and then offered until it's changed" {
  var attempt = Attempt(example, :snug, 1)
  expect attempt.stage_for(example, :snug) == :searching(none)
  while attempt.stage_for(example, :snug) is :searching(_) { attempt.step() }

  expect attempt.stage_for(example, :snug) is :found(puzzle) and puzzle.letter == example.finished()
  expect attempt.stage_for(Draft { ..example, name: "Alec" }, :snug) == :unchecked
  expect attempt.stage_for(example, :roomy) == :unchecked
}

test "an unfinished draft is refused, and stays so" {
  var attempt = Attempt(Draft {}, :snug, 1)
  attempt.step()
  expect attempt.stage_for(Draft {}, :snug) == :refused("Write the letter first.")
}
