// The sheet, with the postscripts that are on it.
import icons { Drawing, Icon }
import ../rules/block { cell_size }
import ../rules/figures
import ../rules/game { Game }
import ../rules/grid { Cell, Placement }
import ../rules/hints { Hint }
import ../rules/layout { Standing }
import ../rules/letter { label }
import ../rules/piece { Piece }
import ../rules/puzzle { Puzzle }
import ./piece_view { BlockView, Placed }
import ./pointing { can_begin_drag, point_of }
import ./stationery { Postmark, Stationery }

type Handle = tab | knob

pub view Board(puzzle: Puzzle, picture: Drawing, hint: Hint?, edit game: Game) {
  // The pointer that's dragging.
  var pointer_id: Int? = none

  // The handle that's just been pressed, which it notes before the press bubbles up to the sheet.
  var pressed: Handle? = none

  live sheet = puzzle.sheet
  live places = @game.layout
  live selected = @game.selected
  live prints = layout.footprints(@sheet, @places)
  live inks = figures.inks(@sheet.pieces.map(it => it.subject))

  // The selected postscript is drawn last, on top of the others.
  live order = List.filled_by(@places.size, i => i).sorted_by(i => @selected == i)

  // The sheet follows the pointer, and not each piece, so a drag outlives their being reordered.
  fn press(event: PointerEvent) {
    handle = @pressed.take()
    if not can_begin_drag(event, @game) { return }
    point = point_of(event, @game) else return
    @pointer_id = event.id
    match handle {
      some(:knob) => @game.turn()
      some(:tab) => @game.grab(@game.selected else return, :tab, point)
      none => @game.grab(@game.piece_at(point.cell()) else return @game.deselect(), :body, point)
    }
  }

  fn let_go(event: PointerEvent, is_canceled: Bool) {
    if @pointer_id != event.id { return }
    @pointer_id = none
    if is_canceled { @game.cancel_drag() } else { @game.release() }
  }

  <svg
    id="sheet"
    class="sheet"
    class.posted={@game.is_won()}
    class.dragging={@game.is_dragging()}
    viewBox="0 0 {@sheet.area.width * cell_size} {@sheet.area.height * cell_size}"
    style.--ratio={F64(@sheet.area.width) / F64(@sheet.area.height)}
    role="group"
    aria-label="The letter"
    on.pointerdown={press(event)}
    on.pointermove={
      if @pointer_id == event.id { @game.drag_to(point_of(event, @game) else return) }
    }
    on.pointerup={let_go(event, false)}
    on.pointercancel={let_go(event, true)}
  >
    <Stationery
      sheet={@sheet}
      name={puzzle.letter.name}
      picture={picture}
      pointed_at={@selected.map(index => @sheet.pieces[index].subject)}
    />
    for index in @order {
      placement = @places[index] else continue
      <g class="ink-{@inks[index]}">
        <PieceOnPaper
          index={index}
          piece={@sheet.pieces[index]}
          placement={placement}
          standing={layout.standing(@sheet, @prints, index)}
          is_selected={@selected == index}
        />
      </g>
    }
    if not @game.is_adrift() {
      for cell in layout.clashes(@sheet, @prints) key (cell.x, cell.y) { <Clash cell={cell}/> }
    }
    if hint is some(shown) {
      <g class="ink-{@inks[shown.piece]}" key={shown.piece}>
        <Ghost piece={@sheet.pieces[shown.piece]} placement={shown.placement}/>
      </g>
    }
    if @game.is_won() { <Postmark stamp={@sheet.stamp}/> }
    if @selected is some(index) and @places[index] is some(placement) {
      <g class="ink-{@inks[index]}" key={index}>
        <Handles piece={@sheet.pieces[index]} placement={placement} on.press={@pressed = value}/>
      </g>
    }
  </svg>
}

view PieceOnPaper(
  index: Int,
  piece: Piece,
  placement: Placement,
  standing: Standing,
  is_selected: Bool,
) {
  live block = piece.block(placement.width)
  live area = grid.bounds(piece.cells(placement))

  <g
    id="piece-{index}"
    class="piece {standing.name}"
    class.selected={is_selected}
    role="img"
    aria-label="{label(index)}: {@block.width()} wide, {placement.turn.label}, from column {@area.x + 1}, row {@area.y + 1}"
  >
    <Placed block={@block} placement={placement}><BlockView block={@block}/></Placed>
  </g>
}

// A tab at the end of the lines to reshape the selected postscript, and a knob to turn it.
view Handles(piece: Piece, placement: Placement, on.press: Handle) {
  live block = piece.block(placement.width)

  <Placed block={@block} placement={placement} aria-hidden="true">
    <g class="tab" style.transform="translateX({@block.width() * cell_size}px)">
      <path class="margin" d="M0 0V{@block.lines.size * cell_size}"/>
      <g
        id="tab"
        class.sideways={placement.turn.degrees % 180 != 0}
        on.pointerdown={on.press(:tab)}
      >
        <rect class="reach" x="-6" y="-2" width="22" height="28"/>
        <rect class="handle" x="-2" y="3" width="12" height="18" rx="4"/>
        <Icon
          name={icons.chevrons_left_right}
          x="-1"
          y="7"
          width="10"
          height="10"
          stroke-width="3"
        />
      </g>
    </g>
    <g id="knob" on.pointerdown={on.press(:knob)}>
      <circle class="reach" cx="-4" cy="-4" r="11"/>
      <circle class="handle" cx="-3" cy="-3" r="6.5"/>
      <Icon name={icons.rotate_cw} x="-7" y="-7" width="8" height="8" stroke-width="3"/>
    </g>
  </Placed>
}

// The outline that a hint draws.
view Ghost(piece: Piece, placement: Placement) {
  live block = piece.block(placement.width)

  <Placed block={@block} placement={placement}>
    <path class="ghost-outline" d={figures.outline(@block.lines)}/>
  </Placed>
}

// Red hatching, over a cell that two things want.
view Clash(cell: Cell) {
  <g class="clash" transform="translate({cell.x * cell_size} {cell.y * cell_size})">
    <rect width={cell_size} height={cell_size}/>
    <path d="M0 8L8 0M0 16L16 0M0 24L24 0M8 24L24 8M16 24L24 16"/>
  </g>
}
