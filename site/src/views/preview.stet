// Pictures of a typed letter, which can't be played.
import icons
import ../rules/block { cell_size }
import ../rules/draft { Draft }
import ../rules/figures
import ../rules/puzzle { Puzzle }
import ../rules/sheet { Sheet }
import ./piece_view { BlockView, Placed }
import ./stationery { Stationery }

type Proof = ready(Sheet) | spoiled(Text)

fn proof_of(typed: Draft) -> Proof {
  :ready(typed.proof_sheet() catch problem { return :spoiled(problem.message) })
}

// The letter so far, with the passages that have postscripts marked.
pub view DraftPreview(typed: Draft) {
  match proof_of(typed) {
    :ready(written) => <Picture sheet={written} name={typed.name} aria-label="Your letter so far"/>
    :spoiled(why) => <div class="frame"><p>{why}</p></div>
  }
}

pub view SolvedPreview(puzzle: Puzzle) {
  live pieces = puzzle.sheet.pieces
  live inks = figures.inks(@pieces.map(it => it.subject))

  <Picture
    sheet={puzzle.sheet}
    name={puzzle.letter.name}
    aria-label="Your letter, with every postscript in place"
  >
    for i, place in puzzle.solution key i {
      placement = place else continue
      block = @pieces[i].block(placement.width)
      <g class="ink-{@inks[i]}">
        <Placed block={block} placement={placement}><BlockView block={block}/></Placed>
      </g>
    }
  </Picture>
}

view Picture(sheet: Sheet, name: Str, children: view(), ...svg) {
  <div class="frame">
    <svg
      class="sheet"
      viewBox="0 0 {sheet.area.width * cell_size} {sheet.area.height * cell_size}"
      style.--ratio={F64(sheet.area.width) / F64(sheet.area.height)}
      role="img"
      ...
    >
      <Stationery sheet={sheet} name={name} picture={icons.feather}/>
      children()
    </svg>
  </div>
}
