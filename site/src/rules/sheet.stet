// A letter written out on a sheet of paper, with its stamp and signature, but no postscripts yet.
import json { Json }
import ./block { SetWord, Word, cell_size }
import ./grid { Area, Cell }
import ./hand
import ./letter { Letter, Sentence, sentences }
import ./pen { Pen, all_come_before, is_inked, signature_percent, spells_out }
import ./piece { Piece }

pub const most_columns = 32
pub const most_rows = 40
const stamp_side = 3

pub type Margin = Int where 0 <= it <= 16
pub type LineWidth = Int where 1 <= it <= most_columns

// How the letter sits on its sheet. Everything is in cells.
pub data Paper {
  line_width: LineWidth,
  top: Margin,
  right: Margin,
  bottom: Margin,
  left: Margin,
  // The number of blank rows between paragraphs.
  gap: Margin = 0,
}

pub Paper is Json

pub data Sheet {
  area: Area,
  // The words of each passage, apart from the name. Their lines are rows of the sheet, and they're
  // measured from its left edge.
  writing: List<List<SetWord>>,
  // The cells of each of `Letter.passages`.
  passages: List<List<Cell>>,
  signature: Area,
  stamp: Area,
  // Every cell that has writing, the signature or the stamp in it.
  taken: List<Cell>,
  pieces: List<Piece>,
}

// Whether the greeting, each sentence and the closing are written out word for word.
spec fn Sheet.reads_as(self, greeting: Str, body: [Sentence], closing: Str) -> Bool {
  @writing.size == body.size + 2
    and spells_out(@writing[0], greeting)
    and (every n, sentence in body { spells_out(@writing[n + 1], sentence.text) })
    and spells_out(@writing[body.size + 1], closing)
}

// Whether each passage has just the cells that its own words lie in, and the last the signature's
// too.
pub spec fn Sheet.has_true_passages(self) -> Bool {
  @passages.size == @writing.size and every n in 0..@passages.size {
    every cell: Cell {
      @passages[n].has(cell)
        == (is_inked(@writing[n], cell) or (n == @passages.size - 1 and @signature.has(cell)))
    }
  }
}

// Whether the cells that are taken are just those with writing, the signature or the stamp in them.
pub spec fn Sheet.takes_just_what_is_used(self) -> Bool {
  every cell: Cell {
    @taken.has(cell)
      == (@signature.has(cell)
        or @stamp.has(cell)
        or any words in @writing { is_inked(words, cell) })
  }
}

// Whether the passages come in reading order, so that none shares a cell, and the signature last.
spec fn Sheet.is_in_order(self) -> Bool {
  is_signed_below = every words in @writing {
    every cell: Cell {
      if is_inked(words, cell) { cell.y < @signature.y }
    }
  }

  is_signed_below and every later in 0..@passages.size {
    every earlier in 0..later { all_come_before(@passages[earlier], @passages[later]) }
  }
}

// Whether every passage is on the paper and clear of the stamp.
spec fn Sheet.is_in_sight(self) -> Bool {
  every cells in @passages {
    every cell in cells { @area.has(cell) and not @stamp.has(cell) }
  }
}

// Whether the name, at the size that it's signed, has enough cells and no column to spare.
spec fn is_room_for(signature: Area, name: [Word]) -> Bool {
  hundredths = name.sum(word => word.width) * signature_percent
  (signature.width - 1) * cell_size * 100 < hundredths <= signature.width * cell_size * 100
    and signature.height == if name.is_empty() { 0 } else { signature_percent.ceil_div(100) }
}

// Returns none if the letter doesn't suit this paper: the sheet would be too large, a word is wider
// than a line, or the stamp would cover some of the writing.
pub fn write_out(letter: Letter, paper: Paper) -> Sheet? {
  claim if result is some(it) {
    it.reads_as(letter.greeting, sentences(letter.body), letter.closing)
  }

  claim if result is some(it) { it.has_true_passages() }
  claim if result is some(it) { it.takes_just_what_is_used() }
  claim if result is some(it) { it.is_in_order() }
  claim if result is some(it) { it.is_in_sight() }
  claim if result is some(it) { is_room_for(it.signature, hand.words(letter.name)) }
  claim if result is some(it) {
    it.stamp == Area { x: it.area.width - 3, y: 0, width: 3, height: 3 }
  }

  // Each postscript becomes a piece, with all its words and its own subject.
  claim if result is some(written) {
    written.pieces.size == letter.postscripts.size and every i in 0..written.pieces.size {
      written.pieces[i].words == letter.postscript_words(i)
        and written.pieces[i].subject == letter.postscripts[i].subject
    }
  }

  if not letter.has_every_subject() { return none }

  right = paper.left + paper.line_width
  var pen = Pen(paper.left, right, paper.top)
  pen.write(letter.greeting)
  body = sentences(letter.body)
  for n, sentence in body {
    invariant pen.writing.size == n + 1 and spells_out(pen.writing[0], letter.greeting)
    invariant every done in 0..n { spells_out(pen.writing[done + 1], body[done].text) }

    if sentence.starts_paragraph { pen.new_paragraph(paper.gap) }
    pen.write(sentence.text)
  }

  pen.new_paragraph(paper.gap)
  signature = pen.sign_off(letter.closing, letter.name)
  var passages = copy pen.inked
  passages[passages.size - 1].append(signature.cells())
  rows = signature.y + signature.height + paper.bottom
  area = Area { x: 0, y: 0, width: right + paper.right, height: rows }
  if not (stamp_side <= area.width <= most_columns and stamp_side <= rows <= most_rows) {
    return none
  }

  stamp = Area { x: area.width - stamp_side, y: 0, width: stamp_side, height: stamp_side }
  inked = all_cells(passages)

  // The proof of which cells are taken is slow without these steps.
  prove every n in 0..passages.size {
    every cell: Cell {
      passages[n].has(cell)
        == (is_inked(pen.writing[n], cell) or (n == passages.size - 1 and signature.has(cell)))
    }
  }

  prove every cell in signature.cells() { inked.has(cell) }
  prove every cell: Cell {
    inked.has(cell) == (signature.has(cell) or any words in pen.writing { is_inked(words, cell) })
  }

  if inked.any(cell => cell.x >= right or stamp.has(cell)) { return none }

  taken = inked + stamp.cells()
  Sheet { area, writing: pen.writing, passages, signature, stamp, taken, pieces: pieces(letter) }
}

fn all_cells(passages: [List<Cell>]) -> List<Cell> {
  claim every cell: Cell {
    result.has(cell) == any n in 0..passages.size { passages[n].has(cell) }
  }

  var cells = List<Cell>()
  for passage in passages { cells.extend(passage) }

  cells
}

fn pieces(letter: Letter) -> List<Piece> {
  List.filled_by(letter.postscripts.size, index => {
    Piece { words: letter.postscript_words(index), subject: letter.postscripts[index].subject }
  })
}

pub fn Sheet.words(self) -> List<SetWord> { @writing.flat_map(words => words) }

pub fn Sheet.free_count(self) -> Int { @area.width * @area.height - @taken.size }
