// The parts of a sheet that never move: the paper, the letter, the signature and the stamp.
import icons { Drawing, Icon }
import ../rules/block { cell_size }
import ../rules/figures
import ../rules/grid { Area, Cell }
import ../rules/letter { Subject }
import ../rules/pen { signature_percent }
import ../rules/sheet { Sheet }
import ./ink { Line, Written }

// The passage that's `pointed_at` is marked more strongly than the others.
pub view Stationery(sheet: Sheet, name: Str, picture: Drawing, pointed_at: Subject? = none) {
  live subjects = sheet.pieces.map(it => it.subject)
  live inks = figures.inks(@subjects)

  <Paper area={sheet.area}/>
  for number, cells in sheet.passages key number {
    ink = @subjects.find(:passage(number)).map(first => @inks[first])
    <g
      class="passage ink-{ink else -1}"
      class.bare={ink is none}
      class.pointed-at={pointed_at == Subject.passage(number)}
      data-passage={number}
    >
      <Highlight cells={cells}/>
    </g>
  }
  <g class="letter">
    for i, set in sheet.words() key i {
      <g transform="translate({set.left} {set.line * cell_size})"><Written word={set.word}/></g>
    }
    <Signature name={name} area={sheet.signature}/>
  </g>
  <Stamp area={sheet.stamp} picture={picture}/>
}

view Paper(area: Area) {
  live width = area.width * cell_size
  live height = area.height * cell_size
  live columns = List.filled_by(area.width - 1, x => "M{(x + 1) * cell_size} 0V{@height}")
  live rows = List.filled_by(area.height - 1, y => "M0 {(y + 1) * cell_size}H{@width}")

  <rect class="paper" width={@width} height={@height} rx="2"/>
  <path class="ruling" d={(@columns + @rows).join("")}/>
}

view Highlight(cells: [Cell]) {
  for i, run in figures.runs(cells) key i {
    (left, top, width) = (run.x * cell_size, run.y * cell_size, run.width * cell_size)
    <rect x={left + 1} y={top + 1} width={width - 2} height={cell_size - 2} rx="2"/>
  }
}

view Signature(name: Str, area: Area) {
  live width = area.width * cell_size

  if area.height > 0 {
    <g class="signature" transform="translate({area.x * cell_size} {area.y * cell_size})">
      <g transform="scale({F64(signature_percent) / 100.0})"><Line text={name}/></g>
      <path d="M4 41Q{@width / 2} 33 {@width - 4} 36Q{@width / 2} 38 {@width / 3} 44"/>
    </g>
  }
}

view Stamp(area: Area, picture: Drawing) {
  <g class="stamp" transform="translate({area.x * cell_size} {area.y * cell_size})">
    <rect class="gum" x="4" y="4" width="64" height="64"/>
    // A line of round dots in the paper's color bites the perforations out of the edge.
    <rect class="perforations" x="4" y="4" width="64" height="64"/>
    <rect class="face" x="10" y="10" width="52" height="52"/>
    <rect class="frame" x="12.5" y="12.5" width="47" height="47"/>
    <Icon name={picture} x="21" y="17" width="30" height="30" stroke-width="1.3"/>
    <text x="36" y="55.5">"POSTAGE"</text>
  </g>
}

// The mark that cancels the stamp.
pub view Postmark(stamp: Area) {
  <g transform="translate({stamp.x * cell_size + 22} {stamp.y * cell_size + 48}) rotate(-14)">
    <g class="postmark" role="img" aria-label="Postmark">
      <circle r="20"/>
      <circle r="17.5"/>
      for y in [-10, -3, 4, 11] { <path d="M22 {y}q4.5 -4 9 0t9 0t9 0"/> }
      <text y="2.5">"POSTED"</text>
    </g>
  </g>
}
