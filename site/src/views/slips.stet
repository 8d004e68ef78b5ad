// The slips of paper beside the sheet, one for each postscript.
import icons { Icon }
import ../rules/block { cell_size }
import ../rules/figures
import ../rules/game { Game }
import ../rules/layout { Standing }
import ../rules/letter { label }
import ../rules/moves
import ../rules/puzzle { Puzzle }
import ../rules/wording
import ./piece_view { BlockView }
import ./pointing { can_begin_drag, point_of }

// A press on a slip becomes a drag once the pointer has moved this many pixels.
const drag_threshold = 6.0

data Press { pointer_id: Int, x: F64, y: F64 }

pub view Slips(puzzle: Puzzle, standings: [Standing], edit game: Game) {
  live inks = figures.inks(puzzle.sheet.pieces.map(it => it.subject))

  <ul class="slips" aria-label="Postscripts">
    for index, standing in standings key index {
      <li class="ink-{@inks[index]}">
        <Slip puzzle={puzzle} index={index} standing={standing} game={edit @game}/>
      </li>
    }
  </ul>
}

view Slip(puzzle: Puzzle, index: Int, standing: Standing, edit game: Game) {
  var press: Press? = none

  // The browser sends a click at the end of a drag too, and that one mustn't pick the postscript.
  var was_dragged = false

  live piece = puzzle.sheet.pieces[index]
  live block = @piece.block(moves.width_at_rest(@piece, puzzle.sheet.area))
  live subject = wording.subject_of(puzzle.letter, index)

  fn begin(event: PointerEvent) {
    if not can_begin_drag(event, @game) { return }
    @press = Press { pointer_id: event.id, x: event.client_x, y: event.client_y }
    @was_dragged = false
  }

  fn follow(event: PointerEvent) {
    start = @press else return
    point = point_of(event, @game) else return
    if start.pointer_id != event.id { return }

    if @was_dragged {
      @game.drag_to(point)
    } else if (event.client_x - start.x).hypot(event.client_y - start.y) > drag_threshold {
      @was_dragged = true
      @game.grab(index, :slip, point)
    }
  }

  fn let_go(event: PointerEvent, is_canceled: Bool) {
    if @press?.pointer_id != event.id { return }
    @press = none
    if not @was_dragged { return }
    if is_canceled { @game.cancel_drag() } else { @game.release() }
  }

  <button
    id="slip-{index}"
    class="plain slip {standing.name}"
    aria-label="{label(index)} {puzzle.letter.postscripts[index].text}"
    aria-describedby="about-{index} standing-{index}"
    aria-pressed={@game.selected == index}
    on.pointerdown={begin(event)}
    on.pointermove={follow(event)}
    on.pointerup={let_go(event, false)}
    on.pointercancel={let_go(event, true)}
    on.click={if event.click_count == 0 or not @was_dragged { @game.pick(index) }}
  >
    <svg
      viewBox="0 0 {max(@block.width(), 6) * cell_size} {@block.lines.size * cell_size}"
      aria-hidden="true"
    >
      <BlockView block={@block}/>
    </svg>
    <span class="about" id="about-{index}">"Beside {@subject}"</span>
    <span class="standing" id="standing-{index}">
      if standing == :settled { <Icon name={icons.check}/> }
      {wording.summary(standing)}
    </span>
  </button>
}
