// Writes a letter's phrases down the page, and keeps track of the cells that they take.
import ./block { SetWord, cell_size, cells_for }
import ./grid { Area, Cell }
import ./hand { are_words_of }

// The name is signed larger than the rest, on two rows.
pub const signature_percent = 160

// Whether any part of any of these words lies in the cell.
pub spec fn is_inked(words: [SetWord], cell: Cell) -> Bool {
  any set in words {
    set.line == cell.y
      and set.left < (cell.x + 1) * cell_size
      and cell.x * cell_size < set.left + set.word.width
  }
}

// Whether these are the phrase's words at their full widths, each straight after the last or else
// on the next line.
pub spec fn spells_out(words: [SetWord], phrase: [u8]) -> Bool {
  is_in_order = every i in 1..words.size {
    (last, next) = (words[i - 1], words[i])
    next.line == last.line + 1
      or (next.line == last.line and next.left == last.left + last.word.width)
  }

  is_full_size = every set in words { set.word == hand.measure(set.word.text) }
  is_in_order and is_full_size and are_words_of(words.map(set => set.word), phrase)
}

// Whether a reader gets to this cell before the one at column x of row y.
spec fn is_before(cell: Cell, x: Int, y: Int) -> Bool { cell.y < y or (cell.y == y and cell.x < x) }

pub spec fn all_come_before(these: [Cell], those: [Cell]) -> Bool {
  every a in these {
    every b in those { is_before(a, b.x, b.y) }
  }
}

// A pen writes between two columns.
pub type Pen {
  left: Int,
  right: Int,
  row: Int,
  column: Int,
  // The words of each phrase so far, and the cells that it took.
  pub readonly writing: List<List<SetWord>> = [],
  pub readonly inked: List<List<Cell>> = [],
}
  claim 0 <= @left <= @column and 0 <= @row
  claim @inked.size == @writing.size
  claim every n in 0..@inked.size {
    every cell: Cell { @inked[n].has(cell) == is_inked(@writing[n], cell) }
  }
  claim every later in 0..@inked.size {
    every earlier in 0..later { all_come_before(@inked[earlier], @inked[later]) }
  }
  // The pen never goes back over what it has written.
  claim every cells in @inked {
    every cell in cells {
      0 <= cell.x
        and 0 <= cell.y
        and (cell.y < @row or (cell.y == @row and @left <= cell.x < @column))
    }
  }

pub fn Pen.new(left: Size, right: Int, top: Size) -> Pen {
  Pen { left, right, row: top, column: left }
}

// A phrase starts in a fresh cell, so no two share one.
pub fn Pen.write(edit self, phrase: Str) {
  claim @writing.size == old @writing.size + 1 and (old @writing).is_prefix_of(@writing)
  claim spells_out(@writing[@writing.size - 1], phrase)
  claim @left == old @left

  var words = List<SetWord>(), cells = List<Cell>(), at = @column * cell_size
  unset = hand.words(phrase)
  for i, word in unset {
    invariant (@column - 1) * cell_size < at <= @column * cell_size
    invariant words.map(set => set.word) == unset[..i]
    invariant if words.last() is some(last) {
      last.line == @row
        and at == last.left + last.word.width
        and @left < @column
        and cells.has(Cell { x: @column - 1, y: @row })
    } else {
      at == @column * cell_size
    }

    invariant every cell: Cell { cells.has(cell) == is_inked(words, cell) }
    invariant @row > old @row or (@row == old @row and @column >= old @column)
    invariant every cell in cells {
      0 <= cell.x
        and not is_before(cell, old @column, old @row)
        and (cell.y < @row or (cell.y == @row and @left <= cell.x < @column))
    }

    if at + word.width > @right * cell_size {
      @new_line()
      at = @left * cell_size
    }

    words.push(SetWord { word, line: @row, left: at })
    at += word.width
    cells.append(Area { x: @column, y: @row, width: cells_for(at) - @column, height: 1 }.cells())
    @column = cells_for(at)
  }

  @writing.push(words)
  @inked.push(cells)
}

// Does nothing if the line is still empty.
fn Pen.new_line(edit self) {
  if @column > @left { @row += 1 }
  @column = @left
}

pub fn Pen.new_paragraph(edit self, gap: Size) {
  @new_line()
  if @writing.any(words => not words.is_empty()) { @row += gap }
}

fn total_width(phrase: Str) -> Int { hand.words(phrase).sum(word => word.width) }

// Writes the closing against the right of the text, and returns the room for the name.
pub fn Pen.sign_off(edit self, closing: Str, name: Str) -> Area {
  proved require @column == @left

  width = cells_for((total_width(name) * signature_percent).ceil_div(100))
  @left = max(@left, @right - max(cells_for(total_width(closing)), width))
  @column = @left
  @write(closing)
  @new_line()
  Area { x: @left, y: @row, width, height: if width > 0 { 2 } else { 0 } }
}
