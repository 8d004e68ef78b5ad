// The letter that's being typed, and the search for a layout that fits it.
import storage
import ./rules/attempt { Attempt, Stage }
import ./rules/draft { Draft }
import ./rules/puzzle { Puzzle }
import ./rules/stationer { Squeeze }

live saved = storage.slot("draft", draft.example)
var latest: Attempt? = none

pub var squeeze = Squeeze.snug
pub live current = @saved.value

pub live stage = if @latest is some(it) {
  it.stage_for(@current, @squeeze)
} else {
  Stage.unchecked
}

// `stage_for` is proved, and this checks after each event that the page gives it the right draft.
tested claim if @stage is :found(puzzle) { is_made_from(puzzle, @current) }

fn is_made_from(puzzle: Puzzle, typed: Draft) -> Bool {
  puzzle.letter == (typed.finished() catch _ { return false })
}

pub fn change(make_change: pure fn(edit Draft)) { @saved.change(it => make_change(edit it)) }

pub fn set_squeeze(chosen: Squeeze) { @squeeze = chosen }

pub action find_layout() {
  restart if running

  @latest = Attempt(@current, @squeeze, Random.below(1_000_000))
  while @stage is :searching(_) {
    // The pause lets the page draw each sheet, and hear any typing.
    await sleep(30ms)
    if @stage is not :searching(_) {
      @latest = none
      return
    }

    if edit @latest is some(it) { it.step() }
  }
}
