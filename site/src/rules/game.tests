import ./layout { at }
import ./sheet { small_sheet }

fn point(x: F64, y: F64) -> Point { Point { x, y } }

// The first postscript is in its place, one line of 6 cells from (5, 3).
fn begun() -> Game { Game(small_sheet(), [at(5, 3, 6), none]) }

test "picking a postscript puts it over its passage, and picking it again leaves it" {
  var game = Game(small_sheet())
  game.pick(0)
  expect game.layout == [at(2, 2, 6), none] and game.selected == 0
  game.nudge(Cell { x: 0, y: 1 })
  game.pick(0)
  expect game.layout == [at(2, 3, 6), none]
}

test "a whole drag, with a turn on the way, is one step" {
  var game = begun()
  game.grab(0, :body, point(7.5, 3.5))
  game.drag_to(point(6.4, 4.6))
  expect game.layout[0] == at(4, 4, 6)
  game.turn()
  game.drag_to(point(1.4, 4.6))
  game.release()
  expect game.layout[0] == at(1, 2, 6, :downward)
  game.undo()
  expect game.layout == begun().layout and not game.can_undo()
}

test "a press that goes nowhere selects, and leaves nothing to undo" {
  var game = begun()
  game.grab(0, :body, point(7.5, 3.5))
  game.release()
  expect game.selected == 0 and not game.can_undo()
}

test "a postscript that's carried off the paper goes back to the desk" {
  var game = begun()
  game.grab(0, :body, point(7.5, 3.5))
  game.drag_to(point(12.9, 3.5))
  expect game.layout[0] == at(6, 3, 6)
  game.drag_to(point(1e9, 3.5))
  game.release()
  expect game.layout == [none, none] and game.selected is none
}

test "a shaky press on a slip doesn't take its postscript off the paper" {
  var game = begun()
  game.grab(0, :slip, point(20.0, 3.0))
  expect game.is_adrift()
  game.release()
  expect game.layout == begun().layout and not game.can_undo()
}

test "the tab is pulled along the line, whichever way that runs" {
  var game = Game(small_sheet(), [at(1, 7, 6, :upward), none])
  game.grab(0, :tab, point(1.5, 2.0))
  game.drag_to(point(30.0, 4.2))
  game.release()
  expect game.layout[0] == at(1, 7, 4, :upward)
}

test "the game isn't won until the last postscript is let go" {
  var game = Game(small_sheet(), [at(5, 3, 6), at(9, 5, 3)])
  game.grab(1, :body, point(9.5, 5.5))
  game.drag_to(point(9.5, 4.5))
  expect not game.is_won()
  game.release()
  expect game.is_won()
}

test "a saved layout for some other sheet is ignored" {
  expect Game(small_sheet(), [at(5, 3, 6)]).layout == [none, none]
}

type Index = Int where 0 <= it <= 1

type Step =
  | pick(Index)
  | grab(Index, Hold, i8, i8)
  | drag(i8, i8)
  | release
  | cancel
  | nudge
  | turn
  | narrow
  | widen
  | take_back
  | undo
  | redo

fn Game.take_step(edit self, step: Step) {
  match step {
    :pick(index) => @pick(index)
    :grab(index, hold, x, y) => @grab(index, hold, point(F64(x), F64(y)))
    :drag(x, y) => @drag_to(point(F64(x), F64(y)))
    :release => @release()
    :cancel => @cancel_drag()
    :nudge => @nudge(Cell { x: 1, y: 0 })
    :turn => @turn()
    :narrow => @reshape(@narrower_width() else return)
    :widen => @reshape(@wider_width() else return)
    :take_back => @take_back()
    :undo => @undo()
    :redo => @redo()
  }
}

test "whatever is done, pieces rest on the paper and it can all be undone" (steps: List<Step>) {
  var game = begun()
  for step in steps {
    game.take_step(step)
    expect (game.selected is none) == (game.in_hand() is none)
    prints = footprints(game.sheet, game.resting_layout())
    expect prints.all(cells => cells.all(cell => game.sheet.area.has(cell)))
  }

  game.cancel_drag()
  while game.can_undo() { game.undo() }

  expect game.layout == begun().layout
}
