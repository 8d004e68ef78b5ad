// The letter that's being typed, and the search for a layout that fits it.
import storage
import ./rules/draft { Draft }
import ./rules/puzzle { Puzzle }
import ./rules/stationer { Hunt, Squeeze }

pub type Stage = unchecked | refused(Text) | searching(Puzzle?) | found(Puzzle) | failed

// How far the search got, and what it was a search for.
data Attempt { draft: Draft, squeeze: Squeeze, stage: Stage }

live saved = storage.slot("draft", draft.example)
var attempt: Attempt? = none

pub var squeeze = Squeeze.snug
pub live current = @saved.value

// An answer only stands for the very letter that it was found for, so any edit withdraws it.
pub live stage = if @attempt is some(it) and it.draft == @current and it.squeeze == @squeeze {
  it.stage
} else {
  Stage.unchecked
}

pub fn change(make_change: pure fn(edit Draft)) { @saved.change(it => make_change(edit it)) }

pub fn set_squeeze(chosen: Squeeze) { @squeeze = chosen }

pub action find_layout() {
  restart if running

  @attempt = Attempt { draft: @current, squeeze: @squeeze, stage: :searching(none) }
  letter = @current.finished() catch problem { return report(:refused(problem.message)) }
  var hunt = Hunt(letter, @squeeze, Random.below(1_000_000))
  while not hunt.is_over() {
    // The pause lets the page draw each sheet, and hear any typing.
    await sleep(30ms)
    if @stage is not :searching(_) {
      @attempt = none
      return
    }

    hunt.step()
    if hunt.latest() is some(latest) { report(:searching(latest)) }
  }

  report(if hunt.best() is some(best) { :found(best) } else { :failed })
}

fn report(reached: Stage) {
  if edit @attempt is some(it) { it.stage = reached }
}
