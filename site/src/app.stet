import icons
import ./rules/block { cell_size }
import ./rules/figures
import ./rules/postbag
import ./views/piece_view { BlockView, Placed }
import ./views/stationery { Stationery }

// For now, the page shows the last letter with its postscripts in place.
view Page() {
  live puzzle = postbag.episodes[7].puzzle()
  live area = @puzzle.sheet.area
  live inks = figures.inks(@puzzle.sheet.pieces.map(it => it.subject))

  <main class="dark flow">
    <svg
      viewBox="0 0 {@area.width * cell_size} {@area.height * cell_size}"
      role="img"
      aria-label="A letter"
    >
      <Stationery puzzle={@puzzle} picture={icons.heart}/>
      for i, place in @puzzle.solution key i {
        placement = place else continue
        block = @puzzle.sheet.pieces[i].block(placement.width)
        <Placed block={block} placement={placement} class="ink-{@inks[i]}">
          <BlockView block={block}/>
        </Placed>
      }
    </svg>
  </main>
}
