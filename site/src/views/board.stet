// The sheet, with the postscripts that are on it.
import icons { Drawing }
import ../rules/block { cell_size }
import ../rules/figures
import ../rules/game { Game }
import ../rules/grid { Cell, Placement }
import ../rules/layout { Standing }
import ../rules/letter { label }
import ../rules/piece { Piece }
import ../rules/puzzle { Puzzle }
import ./piece_view { BlockView, Placed }
import ./stationery { Stationery }

pub view Board(puzzle: Puzzle, picture: Drawing, edit game: Game) {
  live sheet = puzzle.sheet
  live places = @game.layout
  live selected = @game.selected
  live prints = layout.footprints(@sheet, @places)
  live inks = figures.inks(@sheet.pieces.map(it => it.subject))

  // The selected postscript is drawn last, on top of the others.
  live order = List.filled_by(@places.size, i => i).sorted_by(i => @selected == i)

  <svg
    id="sheet"
    viewBox="0 0 {@sheet.area.width * cell_size} {@sheet.area.height * cell_size}"
    style.--ratio={F64(@sheet.area.width) / F64(@sheet.area.height)}
    role="group"
    aria-label="The letter"
  >
    <Stationery
      puzzle={puzzle}
      picture={picture}
      pointed_at={@selected.map(index => @sheet.pieces[index].subject)}
    />
    for index in @order {
      placement = @places[index] else continue
      <g class="ink-{@inks[index]}">
        <PieceOnPaper
          index={index}
          piece={@sheet.pieces[index]}
          placement={placement}
          standing={layout.standing(@sheet, @prints, index)}
          is_selected={@selected == index}
        />
      </g>
    }
    for cell in layout.clashes(@sheet, @prints) key (cell.x, cell.y) { <Clash cell={cell}/> }
  </svg>
}

view PieceOnPaper(
  index: Int,
  piece: Piece,
  placement: Placement,
  standing: Standing,
  is_selected: Bool,
) {
  live block = piece.block(placement.width)
  live area = grid.bounds(piece.cells(placement))

  <g
    id="piece-{index}"
    class="piece {standing.name}"
    class.selected={is_selected}
    role="img"
    aria-label="{label(index)}: {@block.width()} wide, {placement.turn.label}, from column {@area.x + 1}, row {@area.y + 1}"
  >
    <Placed block={@block} placement={placement}><BlockView block={@block}/></Placed>
  </g>
}

// Red hatching, over a cell that two things want.
view Clash(cell: Cell) {
  <g class="clash" transform="translate({cell.x * cell_size} {cell.y * cell_size})">
    <rect width={cell_size} height={cell_size}/>
    <path d="M0 8L8 0M0 16L16 0M0 24L24 0M8 24L24 8M16 24L24 16"/>
  </g>
}
