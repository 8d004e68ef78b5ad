// Lists the places where a postscript could go on an otherwise empty sheet, for the solver.
import ./block { shape_widths }
import ./grid { Cell, Placement, Turn }
import ./moves { shifted }
import ./piece { Piece }
import ./sheet { Sheet }

// A set of cells, as one word of bits for each row from `top` down. A sheet has at most 32 columns.
pub data Mask { top: Int, rows: List<u32> }

pub fn Mask.of(cells: [Cell]) -> Mask {
  area = grid.bounds(cells)
  var rows = List.filled(area.height, u32(0))
  for cell in cells { rows[cell.y - area.y] |= u32(1) << cell.x }

  Mask { top: area.y, rows }
}

fn Mask.row(self, y: Int) -> u32 { @rows.get(y - @top) else 0 }

pub fn Mask.meets(self, other: Mask) -> Bool {
  for y in max(@top, other.top)..min(@top + @rows.size, other.top + other.rows.size) {
    if (@rows[y - @top] & other.rows[y - other.top]) != 0 { return true }
  }

  false
}

// These cells, and all that touch them.
pub fn Mask.halo(self) -> Mask {
  rows = List.filled_by(@rows.size + 2, i => {
    y = @top + i - 1
    (@row(y) <<% 1) | (@row(y) >> 1) | @row(y) | @row(y - 1) | @row(y + 1)
  })

  Mask { top: @top - 1, rows }
}

fn Mask.shared_count(self, other: Mask) -> Int {
  var count = 0
  for i, row in @rows { count += (row & other.row(@top + i)).count_ones() }

  count
}

pub data Option { placement: Placement, mask: Mask }

pub fn Option.of(piece: Piece, placement: Placement) -> Option {
  Option { placement, mask: Mask.of(piece.cells(placement)) }
}

// Those that leave the most useful room for the other postscripts come first.
pub fn options_for(sheet: Sheet, piece: Piece) -> List<Option> {
  taken = Mask.of(sheet.taken)
  reach = match piece.subject {
    :passage(number) => Mask.of(sheet.passages[number]).halo()
    :postscript(_) => Mask.of(sheet.area.cells())
  }

  free = Mask.of(sheet.area.cells().filter(cell => not sheet.taken.has(cell)))
  wanted = Mask.of(commented_cells(sheet)).halo()

  var scored = List<(Int, Option)>()
  for form in forms(piece, max(sheet.area.width, sheet.area.height)) {
    size = grid.bounds(piece.cells(form.placement))
    for x in 0..=sheet.area.width - size.width {
      // One mask slides down each column, since making one for every cell took most of the time.
      var mask = Mask { top: 0, rows: form.mask.rows.map(row => row << x) }, halo = mask.halo()
      for y in 0..=sheet.area.height - size.height {
        (mask.top, halo.top) = (y, y - 1)
        if mask.meets(taken) or not mask.meets(reach) { continue }
        option = Option { placement: shifted(form.placement, Cell { x, y }), mask }
        scored.push((halo.shared_count(free) + 3 * mask.shared_count(wanted), option))
      }
    }
  }

  scored.sort_by(it => it.0)
  scored.map(it => it.1)
}

// Each different shape that the piece can take, pushed into the top left corner.
fn forms(piece: Piece, widest: Int) -> List<Option> {
  var found = List<Option>()
  for width in shape_widths(piece.words, widest) {
    for turn in Turn.all {
      area = grid.bounds(piece.cells(Placement { width, turn, start: Cell { x: 0, y: 0 } }))
      if area.width > sheet.most_columns { continue }
      form = Option.of(piece, Placement { width, turn, start: Cell { x: -area.x, y: -area.y } })
      if not found.any(it => it.mask == form.mask) { found.push(form) }
    }
  }

  found
}

// The cells of all the passages that have a postscript.
fn commented_cells(sheet: Sheet) -> List<Cell> {
  var cells = List<Cell>()
  for piece in sheet.pieces {
    if piece.subject is :passage(number) { cells.extend(sheet.passages[number]) }
  }

  cells
}
