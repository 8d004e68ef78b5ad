// A puzzle being played: where the postscripts are, which is in hand, and what can be undone.
import extra/undo { History }
import ./grid { Cell, Placement }
import ./layout { Layout, blank_layout, fits, footprints, standings, subject_cells }
import ./moves
import ./piece { Piece }
import ./sheet { Sheet }

// A position on the paper, in cells and parts of a cell.
pub data Point { x: F64, y: F64 }

pub fn Point.cell(self) -> Cell { Cell { x: whole(@x.floor()), y: whole(@y.floor()) } }

// A pointer can be any distance away, and a piece only needs to follow it out of sight.
fn whole(cells: F64) -> Int { cells.to_int_clamped(-200, 200) }

// A piece is carried by its body or from its slip, and reshaped by the tab at the end of its lines.
pub type Hold = body | slip | tab

// A drag in progress. The piece was at `anchor` when the pointer was at `from`.
data Grip { hold: Hold, from: Point, pointer: Point, anchor: Placement, before: Layout }

pub type Game {
  pub readonly sheet: Sheet,
  pub readonly layout: Layout,
  // The postscript that the tools act on.
  pub readonly selected: Int? = none,
  grip: Grip? = none,
  history: History<Layout> = History<Layout>.new(),
}

// Carries on from `saved`, if that's a layout for this sheet.
pub fn Game.new(sheet: Sheet, saved: Layout = []) -> Game {
  Game { sheet, layout: if saved.size == sheet.pieces.size { saved } else { blank_layout(sheet) } }
}

pub fn Game.is_dragging(self) -> Bool { @grip is not none }

// The layout as it was before any drag that's still going on.
pub fn Game.resting_layout(self) -> Layout { @grip?.before else @layout }

// Passing through the right place in the middle of a drag doesn't count.
pub fn Game.is_won(self) -> Bool {
  claim result == (@grip is none and fits(@sheet, @layout))

  not @is_dragging() and fits(@sheet, @layout)
}

// The selected postscript and where it is, if it's on the paper.
pub fn Game.in_hand(self) -> (Piece, Placement)? {
  index = try @selected
  (@sheet.pieces[index], try @layout[index])
}

// The postscript in this cell. The selected one is drawn on top, and then the later ones.
pub fn Game.piece_at(self, cell: Cell) -> Int? {
  prints = footprints(@sheet, @layout)
  if @selected is some(index) and prints[index].has(cell) { return index }
  prints.find_last_where(cells => cells.has(cell))
}

// Makes a change as one step of the history. A drag in progress is dropped first. The winning move
// lets go of its postscript, so that nothing is drawn over the finished letter.
pub fn Game.arrange(edit self, layout: Layout) {
  require layout.size == @layout.size

  @cancel_drag()
  if layout == @layout { return }
  @history.record(replace(edit @layout, layout))
  if @in_hand() is none or @is_won() { @selected = none }
}

// Selects a postscript. If it's on the desk, it's put down over whatever it comments on.
pub fn Game.pick(edit self, index: Int) {
  @cancel_drag()
  @selected = index
  if @layout[index] is not none { return }

  subject = subject_cells(@sheet, footprints(@sheet, @layout), index)
  middle = subject.get(subject.size / 2)
    else Cell { x: @sheet.area.width / 2, y: @sheet.area.height / 2 }
  @put(moves.centered_on(@sheet.pieces[index], @sheet.area, middle))
}

// Picks the postscript after the selected one, or with none selected, the first that isn't in
// place.
pub fn Game.pick_next(edit self) {
  first_unsettled = standings(@sheet, @layout).find_where(it => it != :settled) else 0
  @pick(@selected.map(index => (index + 1) % @layout.size) else first_unsettled)
}

pub fn Game.deselect(edit self) {
  @cancel_drag()
  @selected = none
}

pub fn Game.nudge(edit self, by: Cell) {
  (_, placement) = @in_hand() else return
  if not @is_dragging() { @put(moves.shifted(placement, by)) }
}

pub fn Game.turn(edit self) {
  (held, placement) = @in_hand() else return
  @put(moves.turned(held, placement))
}

// The next width down or up that would change the selected postscript's shape.
pub fn Game.narrower_width(self) -> Int? {
  (held, placement) = try @in_hand()
  moves.widths(held, @sheet.area).last_where(width => width < placement.width)
}

pub fn Game.wider_width(self) -> Int? {
  (held, placement) = try @in_hand()
  moves.widths(held, @sheet.area).first_where(width => width > placement.width)
}

pub fn Game.reshape(edit self, width: Int) {
  (_, placement) = @in_hand() else return
  @put(Placement { ..placement, width })
}

pub fn Game.take_back(edit self) {
  index = @selected else return
  var layout = @resting_layout()
  layout[index] = none
  @arrange(layout)
}

// Moves the selected postscript. During a drag that's part of the drag, and not a step of its own.
fn Game.put(edit self, placement: Placement) {
  index = @selected else return
  if edit @grip is some(grip) {
    (grip.anchor, grip.from) = (placement, grip.pointer)
    @layout[index] = placement
    return
  }

  var layout = copy @layout
  layout[index] = moves.kept_on(@sheet.area, @sheet.pieces[index], placement)
  @arrange(layout)
}

// Begins a drag. A postscript that's taken from its slip comes to the pointer from wherever it was.
pub fn Game.grab(edit self, index: Int, hold: Hold, pointer: Point) {
  @cancel_drag()
  anchor = if hold == :slip {
    moves.centered_on(@sheet.pieces[index], @sheet.area, pointer.cell())
  } else {
    @layout[index] else return
  }

  @grip = Grip { hold, from: pointer, pointer, anchor, before: @layout }
  @selected = index
  @layout[index] = anchor
}

// Whether a postscript is being carried about the desk, away from the paper.
pub fn Game.is_adrift(self) -> Bool {
  @grip is some(grip) and grip.hold != :tab and not grip.is_over(@sheet)
}

pub fn Game.drag_to(edit self, pointer: Point) {
  index = @selected else return
  if edit @grip is some(grip) {
    grip.pointer = pointer
    @layout[index] = grip.dragged(@sheet.pieces[index], @sheet)
  }
}

fn Grip.dragged(self, held: Piece, sheet: Sheet) -> Placement {
  (across, down) = (@pointer.x - @from.x, @pointer.y - @from.y)
  if @hold == :tab {
    along = @anchor.turn.apply(Cell { x: 1, y: 0 })
    pull = across * F64(along.x) + down * F64(along.y)
    width = moves.nearest_width(held, sheet.area, F64(@anchor.width) + pull)
    return Placement { ..@anchor, width }
  }

  carried = moves.shifted(@anchor, Cell { x: whole(across.round()), y: whole(down.round()) })
  if @is_over(sheet) { moves.kept_on(sheet.area, held, carried) } else { carried }
}

// There's a cell's grace round the edge, for someone who overshoots a thin margin.
fn Grip.is_over(self, sheet: Sheet) -> Bool {
  -1.0 <= @pointer.x <= F64(sheet.area.width + 1)
    and -1.0 <= @pointer.y <= F64(sheet.area.height + 1)
}

// Ends a drag, as one step. A postscript that's been carried off the paper goes back to the desk,
// but a drag from a slip that misses the paper changes nothing.
pub fn Game.release(edit self) {
  grip = @grip else return
  (_, placement) = @in_hand() else return
  if @is_adrift() {
    return if grip.hold == :slip { @cancel_drag() } else { @take_back() }
  }

  @layout = grip.before
  @grip = none
  @put(placement)
}

// Puts everything back as it was before the drag.
pub fn Game.cancel_drag(edit self) {
  @layout = (@grip.take() else return).before
  if @in_hand() is none { @selected = none }
}

pub fn Game.can_undo(self) -> Bool { @history.can_undo() }
pub fn Game.can_redo(self) -> Bool { @history.can_redo() }

// During a drag, it's the drag that's undone.
pub fn Game.undo(edit self) {
  if @is_dragging() { return @cancel_drag() }
  @history.undo(edit @layout)
  if @in_hand() is none { @selected = none }
}

pub fn Game.redo(edit self) {
  @cancel_drag()
  @history.redo(edit @layout)
  if @in_hand() is none { @selected = none }
}
