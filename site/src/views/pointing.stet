// Turns the pointer's events into drags, for both the sheet and the slips.
import page
import ../rules/game { Game, Point }

// Where the pointer is, measured in the sheet's cells.
pub fn point_of(event: PointerEvent, game: Game) -> Point? {
  rect = try page.rect("#sheet")
  if rect.width <= 0.0 { return none }

  scale = F64(game.sheet.area.width) / rect.width
  Point { x: (event.client_x - rect.x) * scale, y: (event.client_y - rect.y) * scale }
}

// Only the main button drags, and a second finger doesn't disturb the first.
pub fn can_begin_drag(event: PointerEvent, game: Game) -> Bool {
  event.button == 0 and not (event.touch and game.is_dragging())
}
