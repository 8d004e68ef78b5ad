// A postscript, drawn as a block of handwriting.
import ../rules/block { Block, cell_size }
import ../rules/figures
import ../rules/grid { Placement }
import ./ink { Written }

// An upright block with its top left corner at the origin. Each word keeps its element as the block
// is reshaped, so it slides to its new place.
pub view BlockView(block: Block) {
  <path class="outline" d={figures.outline(block.lines)}/>
  for i, set in block.words key i {
    <g class="word" style.transform="translate({set.left}px, {set.line * cell_size}px)">
      <Written word={set.word}/>
    </g>
  }
}

// Puts its children, which are drawn as for an upright block, where the block is on the paper.
pub view Placed(block: Block, placement: Placement, children: view(), ...g) {
  // This keeps on counting past 360, so that the last quarter turn doesn't spin the long way round.
  var angle = placement.turn.degrees

  task follow_turn {
    restart on placement.turn
    @angle += (placement.turn.degrees - @angle + 90).floor_mod(360) - 90
  }

  // The block is turned about its middle, which looks more natural than swinging from a corner.
  live half = grid.Cell { x: block.width() * cell_size / 2, y: block.lines.size * cell_size / 2 }
  live arm = placement.turn.apply(@half.minus(grid.Cell { x: cell_size / 2, y: cell_size / 2 }))
  live x = placement.start.x * cell_size + cell_size / 2 + @arm.x
  live y = placement.start.y * cell_size + cell_size / 2 + @arm.y

  <g
    class="placed"
    style.transform="translate({@x}px, {@y}px) rotate({@angle}deg) translate({-@half.x}px, {-@half.y}px)"
    ...
  >
    children()
  </g>
}
