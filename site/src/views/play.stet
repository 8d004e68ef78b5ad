// The screen on which a puzzle is played.
import icons { Drawing }
import widgets/shortcuts
import ../rules/game { Game }
import ../rules/layout
import ../rules/puzzle { Puzzle }
import ../rules/wording
import ./board { Board }
import ./ink { Scrawl }
import ./slips { Slips }
import ./tools { Shapes, Tools }

pub view Play(puzzle: Puzzle, title: Str, tip: Str, picture: Drawing) {
  var game = Game(puzzle.sheet)
  var listener = shortcuts.Listener()

  live places = @game.layout
  live standings = layout.standings(puzzle.sheet, @places)
  live settled_count = @standings.count(it => it == :settled)
  live status = if @game.is_won() {
    "Everything fits."
  } else if @game.selected is some(index) {
    wording.advice(puzzle.letter, index, @standings[index])
  } else {
    "Pick up a postscript."
  }

  fn press(event: KeyEvent) {
    usable = tools.commands.filter(it => tools.can_use(@game, it.id))
    tools.use(edit @game, @listener.press(event, usable) else return)
  }

  <div class="screen dark" on.keydown={press(event)}>
    <main class="play">
      <header>
        <h2><Scrawl text={title}/></h2>
        <span class="tally">"{@settled_count} of {@standings.size} in place"</span>
        <p class="tip">{tip}</p>
      </header>
      <div class="stage"><Board puzzle={puzzle} picture={picture} game={edit @game}/></div>
      <div class="controls">
        <p role="status">{@status}</p>
        <Shapes game={edit @game}/>
        <Tools game={edit @game}/>
      </div>
      <aside><Slips puzzle={puzzle} standings={@standings} game={edit @game}/></aside>
    </main>
  </div>
}
