// The screen on which a puzzle is played.
import icons { Drawing, Icon }
import json { Json }
import storage
import widgets/shortcuts
import ../rules/game { Game }
import ../rules/hints { Hint }
import ../rules/layout { Layout }
import ../rules/puzzle { Puzzle }
import ../rules/wording
import ./board { Board }
import ./ink { Scrawl }
import ./masthead { Masthead }
import ./slips { Slips }
import ./tools { Shapes, Tools }

data Saved { layout: Layout = [] }
Saved is Json

// The layout is saved under `name`. The children are shown once the puzzle is solved.
pub view Play(
  puzzle: Puzzle,
  name: Str,
  title: Str,
  tip: Str,
  picture: Drawing,
  children: view(),
  on.win,
  number: Int? = none,
) {
  live saved = storage.slot("layout {name}", Saved {}, on.outside_change: take_up_saved())
  var game = Game(puzzle.sheet, @saved.value.layout)
  var hint: Hint? = none
  var listener = shortcuts.Listener()

  live places = @game.layout
  live standings = layout.standings(puzzle.sheet, @places)
  live settled_count = @standings.count(it => it == :settled)
  live resting_layout = @game.resting_layout()
  live is_won = @game.is_won()
  live status = if @is_won {
    "Everything fits."
  } else if @game.is_adrift() {
    "Bring it over the paper to put it down."
  } else if @game.selected is some(index) {
    wording.advice(puzzle.letter, index, @standings[index])
  } else if @hint is some(hint) {
    wording.suggestion(hint)
  } else {
    "Pick up a postscript."
  }

  // Another tab has moved something. The history goes too, or Undo here would erase that work.
  fn take_up_saved() { @game = Game(puzzle.sheet, @saved.value.layout) }

  task save {
    restart on @resting_layout
    if Game(puzzle.sheet, @saved.value.layout).layout != @resting_layout {
      @saved.set(Saved { layout: @resting_layout })
    }
  }

  task post {
    run while @is_won
    on.win()
  }

  // The first press shows where a postscript could go, and the second puts it there.
  fn help() {
    @game.deselect()
    match @hint.take() {
      some(hint) => @game.arrange(hint.applied_to(puzzle.sheet, @game.layout))
      none => @hint = hints.hint_for(puzzle, @game.layout)
    }
  }

  task retire_hint {
    restart on @resting_layout
    if @hint is some(hint) and hint.is_spent(puzzle.sheet, @resting_layout) { @hint = none }
  }

  fn press(event: KeyEvent) {
    usable = tools.commands.filter(it => tools.can_use(@game, it.id))
    tools.use(edit @game, @listener.press(event, usable) else return)
  }

  <div class="screen dark" on.keydown={press(event)}>
    <title>"{title} · Room for a Postscript"</title>
    <Masthead current={number}/>
    <main class="play">
      <header>
        <h2><Scrawl text={title}/></h2>
        <span class="tally">"{@settled_count} of {@standings.size} in place"</span>
        <p class="tip">{tip}</p>
      </header>
      <p class="sr-only">"The letter reads: {puzzle.letter.passages().join(" ")}"</p>
      <div class="stage">
        <Board puzzle={puzzle} picture={picture} hint={@hint} game={edit @game}/>
      </div>
      if @is_won { <div class="ending">children()</div> }
      <div class="controls">
        <p role="status">{@status}</p>
        <Shapes game={edit @game}/>
        <Tools game={edit @game}>
          <button disabled={@is_won} on.click={help()}>
            <Icon name={icons.lightbulb}/>
            if @hint is none { "Hint" } else { "Place it" }
          </button>
        </Tools>
      </div>
      <aside><Slips puzzle={puzzle} standings={@standings} game={edit @game}/></aside>
    </main>
  </div>
}
