// The buttons under the sheet, and the keys that do the same jobs.
import icons { Drawing, Icon }
import widgets/shortcuts { Command }
import ../rules/block { Block, cell_size }
import ../rules/figures
import ../rules/game { Game }
import ../rules/grid { Cell }
import ../rules/layout { blank_layout }
import ../rules/moves

pub type Tool =
  | narrower
  | wider
  | turn
  | take_back
  | nudge(Cell)
  | next
  | deselect
  | undo
  | redo
  | start_over

pub const commands: List<Command<Tool>> = [
  Command { id: :next, label: "Pick the next postscript", keys: "n" },
  Command { id: :nudge(Cell { x: -1, y: 0 }), label: "Move it left", keys: "left" },
  Command { id: :nudge(Cell { x: 1, y: 0 }), label: "Move it right", keys: "right" },
  Command { id: :nudge(Cell { x: 0, y: -1 }), label: "Move it up", keys: "up" },
  Command { id: :nudge(Cell { x: 0, y: 1 }), label: "Move it down", keys: "down" },
  Command { id: :narrower, label: "Make it narrower", keys: "q" },
  Command { id: :wider, label: "Make it wider", keys: "w" },
  Command { id: :turn, label: "Turn it", keys: "r" },
  Command { id: :take_back, label: "Take it back", keys: "backspace" },
  Command { id: :deselect, label: "Let go of it", keys: "escape" },
  Command { id: :undo, label: "Undo", keys: "mod+z" },
  Command { id: :redo, label: "Redo", keys: "mod+shift+z" },
]

pub fn can_use(game: Game, tool: Tool) -> Bool {
  match tool {
    :narrower => game.narrower_width() is not none
    :wider => game.wider_width() is not none
    :turn | :take_back | :nudge(_) | :deselect => game.selected is not none
    :next => true
    :undo => game.can_undo() or game.is_dragging()
    :redo => game.can_redo()
    :start_over => game.layout.any(place => place is not none)
  }
}

pub fn use(edit game: Game, tool: Tool) {
  match tool {
    :narrower => game.reshape(game.narrower_width() else return)
    :wider => game.reshape(game.wider_width() else return)
    :turn => game.turn()
    :take_back => game.take_back()
    :nudge(by) => game.nudge(by)
    :next => game.pick_next()
    :deselect => game.deselect()
    :undo => game.undo()
    :redo => game.redo()
    :start_over => game.arrange(blank_layout(game.sheet))
  }
}

// The children are more buttons.
pub view Tools(edit game: Game, children: view()) {
  <div class="tools">
    <div role="group" aria-label="This postscript">
      <ToolButton
        game={edit @game}
        tool={:narrower}
        label="Narrower"
        icon={icons.chevrons_right_left}
      />
      <ToolButton game={edit @game} tool={:wider} label="Wider" icon={icons.chevrons_left_right}/>
      <ToolButton game={edit @game} tool={:turn} label="Turn" icon={icons.rotate_cw}/>
      <ToolButton game={edit @game} tool={:take_back} label="Take back" icon={icons.eraser}/>
    </div>
    <div role="group" aria-label="The whole letter" class="quiet">
      children()
      <ToolButton game={edit @game} tool={:undo} label="Undo" icon={icons.undo_2}/>
      <ToolButton game={edit @game} tool={:redo} label="Redo" icon={icons.redo_2}/>
      <ToolButton game={edit @game} tool={:start_over} label="Start over" icon={icons.refresh_ccw}/>
    </div>
  </div>
}

view ToolButton(edit game: Game, tool: Tool, label: Str, icon: Drawing) {
  live keys = commands.first_where(it => it.id == tool)?.keys else ""

  <button aria-label={label} disabled={not can_use(@game, tool)} on.click={use(edit @game, tool)}>
    <Icon name={icon}/>
    <span>{label}</span>
    if @keys.size == 1 { <kbd>{@keys.upper_ascii()}</kbd> }
  </button>
}

// Every shape that the selected postscript can take, in miniature.
pub view Shapes(edit game: Game) {
  live in_hand = @game.in_hand()
  live paper = @game.sheet.area
  live inks = figures.inks(@game.sheet.pieces.map(it => it.subject))

  <div class="shapes" role="group" aria-label="Shapes">
    (piece, placement) = @in_hand else return
    for width in moves.widths(piece, @paper) {
      <button
        class="plain ink-{@inks[@game.selected else 0]}"
        aria-label="{width} wide"
        aria-pressed={width == placement.width}
        on.click={@game.reshape(width)}
      >
        <Silhouette block={piece.block(width)}/>
      </button>
    }
  </div>
}

view Silhouette(block: Block) {
  <svg
    viewBox="0 0 {block.width() * cell_size} {block.lines.size * cell_size}"
    width={block.width() * 5}
    height={min(block.lines.size * 5, 36)}
    aria-hidden="true"
  >
    <path d={figures.outline(block.lines)}/>
  </svg>
}
