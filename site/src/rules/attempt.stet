// An attempt to make a puzzle of a draft. It remembers which draft, and answers for no other.
import ./draft { Draft }
import ./puzzle { Puzzle }
import ./stationer { Hunt, Squeeze }

pub type Stage = unchecked | refused(Text) | searching(Puzzle?) | found(Puzzle) | failed

// Whether any puzzle that's shown or offered at this stage says just what the draft does.
spec fn is_true_to(stage: Stage, draft: Draft) -> Bool {
  match stage {
    :found(puzzle) | :searching(some(puzzle)) => draft.is_written_in(puzzle.letter)
    else => true
  }
}

pub type Attempt { draft: Draft, squeeze: Squeeze, stage: Stage, hunt: Hunt? = none }
  claim is_true_to(@stage, @draft)
  claim if @hunt is some(hunt) { @draft.is_written_in(hunt.letter) }

pub fn Attempt.new(draft: Draft, squeeze: Squeeze, seed: Int) -> Attempt {
  claim result.draft == draft and result.squeeze == squeeze

  letter = draft.finished() catch problem {
    return Attempt { draft, squeeze, stage: :refused(problem.message) }
  }

  Attempt { draft, squeeze, stage: :searching(none), hunt: Hunt(letter, squeeze, seed) }
}

// Does one search of the hunt, if that's still going on.
pub fn Attempt.step(edit self) {
  claim @draft == old @draft and @squeeze == old @squeeze

  var hunt = @hunt.take() else return
  hunt.step()
  if hunt.is_over() {
    @stage = if hunt.best() is some(best) { :found(best) } else { :failed }
    return
  }

  if hunt.latest() is some(latest) { @stage = :searching(latest) }
  @hunt = hunt
}

// How far the attempt has got, for someone who now has this draft and this squeeze.
pub fn Attempt.stage_for(self, draft: Draft, squeeze: Squeeze) -> Stage {
  // Any edit withdraws the answer, and nothing else does.
  claim result == if draft == @draft and squeeze == @squeeze { @stage } else { Stage.unchecked }

  // Nobody is ever offered a link to a letter other than the one that they see in the form.
  claim is_true_to(result, draft)

  if (draft, squeeze) == (@draft, @squeeze) { @stage } else { :unchecked }
}
