// The slips of paper beside the sheet, one for each postscript.
import icons { Icon }
import ../rules/block { cell_size }
import ../rules/figures
import ../rules/game { Game }
import ../rules/layout { Standing }
import ../rules/letter { label }
import ../rules/moves
import ../rules/puzzle { Puzzle }
import ../rules/wording
import ./piece_view { BlockView }

pub view Slips(puzzle: Puzzle, standings: [Standing], edit game: Game) {
  live inks = figures.inks(puzzle.sheet.pieces.map(it => it.subject))

  <ul class="slips" aria-label="Postscripts">
    for index, standing in standings key index {
      <li class="ink-{@inks[index]}">
        <Slip puzzle={puzzle} index={index} standing={standing} game={edit @game}/>
      </li>
    }
  </ul>
}

view Slip(puzzle: Puzzle, index: Int, standing: Standing, edit game: Game) {
  live piece = puzzle.sheet.pieces[index]
  live block = @piece.block(moves.width_at_rest(@piece, puzzle.sheet.area))
  live subject = wording.subject_of(puzzle.letter, index)

  <button
    id="slip-{index}"
    class="plain slip {standing.name}"
    aria-label="{label(index)} {puzzle.letter.postscripts[index].text}"
    aria-describedby="about-{index} standing-{index}"
    aria-pressed={@game.selected == index}
    on.click={@game.pick(index)}
  >
    <svg
      viewBox="0 0 {max(@block.width(), 6) * cell_size} {@block.lines.size * cell_size}"
      aria-hidden="true"
    >
      <BlockView block={@block}/>
    </svg>
    <span class="about" id="about-{index}">"Beside {@subject}"</span>
    <span class="standing" id="standing-{index}">
      if standing == :settled { <Icon name={icons.check}/> }
      {wording.summary(standing)}
    </span>
  </button>
}
