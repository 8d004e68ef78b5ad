// A letter written out on a sheet of paper, with its stamp and signature, but no postscripts yet.
import json { Json }
import ./block { SetWord, cell_size, cells_for }
import ./grid { Area, Cell }
import ./hand
import ./letter { Letter, sentences }
import ./piece { Piece }

pub const most_columns = 32
pub const most_rows = 40
const stamp_side = 3

// The name is signed larger than the rest, on two rows.
pub const signature_percent = 160

pub type Margin = Int where 0 <= it <= 16
pub type LineWidth = Int where 1 <= it <= most_columns

// How the letter sits on its sheet. Everything is in cells.
pub data Paper {
  line_width: LineWidth,
  top: Margin,
  right: Margin,
  bottom: Margin,
  left: Margin,
  // The number of blank rows between paragraphs.
  gap: Margin = 0,
}

pub Paper is Json

pub data Sheet {
  area: Area,
  // The letter's words. Their lines are rows of the sheet, and they're measured from its left edge.
  writing: List<SetWord>,
  // The cells of each of `Letter.passages`.
  passages: List<List<Cell>>,
  signature: Area,
  stamp: Area,
  // Every cell that has writing, the signature or the stamp in it.
  taken: List<Cell>,
  pieces: List<Piece>,
}

// Writes phrases down the page, between two columns.
type Pen {
  left: Int,
  right: Int,
  row: Int,
  column: Int,
  writing: List<SetWord> = [],
  inked: List<Cell> = [],
}

// Returns the cells that the phrase took. It starts in a fresh cell, so no two phrases share one.
fn Pen.write(edit self, phrase: Str) -> List<Cell> {
  var cells = List<Cell>(), at = @column * cell_size
  for word in hand.words(phrase) {
    if at + word.width > @right * cell_size {
      @new_line()
      at = @left * cell_size
    }

    @writing.push(SetWord { word, line: @row, left: at })
    at += word.width
    for x in @column..cells_for(at) { cells.push(Cell { x, y: @row }) }
    @column = cells_for(at)
  }

  @inked.extend(cells)
  cells
}

// Does nothing if the line is still empty.
fn Pen.new_line(edit self) {
  if @column > @left { @row += 1 }
  @column = @left
}

fn Pen.new_paragraph(edit self, gap: Int) {
  @new_line()
  if not @writing.is_empty() { @row += gap }
}

fn total_width(phrase: Str) -> Int { hand.words(phrase).sum(word => word.width) }

// Writes the closing against the right of the text, and returns its cells and the room for the
// name.
fn Pen.sign_off(edit self, closing: Str, name: Str) -> (List<Cell>, Area) {
  width = cells_for((total_width(name) * signature_percent).ceil_div(100))
  @left = max(@left, @right - max(cells_for(total_width(closing)), width))
  @column = @left
  cells = @write(closing)
  @new_line()
  (cells, Area { x: @left, y: @row, width, height: if width > 0 { 2 } else { 0 } })
}

// Returns none if the letter doesn't suit this paper: the sheet would be too large, a word is wider
// than a line, or the stamp would cover some of the writing.
pub fn write_out(letter: Letter, paper: Paper) -> Sheet? {
  // Each postscript becomes a piece, with all its words and its own subject.
  claim if result is some(written) {
    written.pieces.size == letter.postscripts.size and every i in 0..written.pieces.size {
      written.pieces[i].words == letter.postscript_words(i)
        and written.pieces[i].subject == letter.postscripts[i].subject
    }
  }

  if not letter.has_every_subject() { return none }

  right = paper.left + paper.line_width
  var pen = Pen { left: paper.left, right, row: paper.top, column: paper.left }
  var passages: List<List<Cell>> = [pen.write(letter.greeting)]
  for sentence in sentences(letter.body) {
    if sentence.starts_paragraph { pen.new_paragraph(paper.gap) }
    passages.push(pen.write(sentence.text))
  }

  pen.new_paragraph(paper.gap)
  (closing, signature) = pen.sign_off(letter.closing, letter.name)
  passages.push(closing + signature.cells())
  rows = signature.y + signature.height + paper.bottom
  area = Area { x: 0, y: 0, width: right + paper.right, height: rows }
  if not (stamp_side <= area.width <= most_columns and stamp_side <= rows <= most_rows) {
    return none
  }

  stamp = Area { x: area.width - stamp_side, y: 0, width: stamp_side, height: stamp_side }
  inked = pen.inked + signature.cells()
  if inked.any(cell => cell.x >= right or stamp.has(cell)) { return none }

  taken = inked + stamp.cells()
  Sheet { area, writing: pen.writing, passages, signature, stamp, taken, pieces: pieces(letter) }
}

fn pieces(letter: Letter) -> List<Piece> {
  List.filled_by(letter.postscripts.size, index => {
    Piece { words: letter.postscript_words(index), subject: letter.postscripts[index].subject }
  })
}

pub fn Sheet.free_count(self) -> Int { @area.width * @area.height - @taken.size }
