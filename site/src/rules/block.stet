// How a run of words wraps into a block with a ragged edge.
//
// Handwriting is measured in whole pen units, so a block is the same on every device. A line of
// writing is one cell of the grid high, and takes up every cell that it reaches into.

// The side of a cell, in pen units.
pub const cell_size = 24

// A word's width includes half a space on each side, so words are written edge to edge.
pub data Word { text: Text, width: Int } where width > 0

// A word that's been given its place, `left` pen units along a line.
pub data SetWord { word: Word, line: Int, left: Int }

pub fn SetWord.right(self) -> Int { @left + @word.width }

pub data Block {
  words: List<SetWord>,
  // The number of cells that each line takes up, from the first line to the last.
  lines: List<Int>,
}

// The number of cells that it takes to hold this many pen units.
pub fn cells_for(units: Int) -> Int { (units + cell_size - 1) / cell_size }

// Whether `next` is where a writer would put it: straight after `last` if there's room in `width`
// cells, and otherwise at the start of the next line.
spec fn follows(last: SetWord, next: SetWord, width: Int) -> Bool {
  if last.left + last.word.width + next.word.width <= width * cell_size {
    next.line == last.line and next.left == last.left + last.word.width
  } else {
    next.line == last.line + 1 and next.left == 0
  }
}

// The first word is in the corner and each other follows, which leaves just one place for each.
pub spec fn is_wrapped_at(block: Block, width: Int) -> Bool {
  (block.words.is_empty() or (block.words[0].line == 0 and block.words[0].left == 0))
    and every i in 1..block.words.size { follows(block.words[i - 1], block.words[i], width) }
}

// Every word is there, whole, at its full width and in its turn.
pub spec fn keeps_words(block: Block, words: [Word]) -> Bool {
  block.words.size == words.size and every i in 0..words.size { block.words[i].word == words[i] }
}

// A word that's wider than `width` gets a line to itself and sticks out, since it can't be split.
pub fn wrap(words: [Word], width: Int) -> Block {
  claim keeps_words(result, words)
  claim is_wrapped_at(result, width)

  // No word pokes out of the block's cells, where something else could be written over it.
  claim every set in result.words {
    0 <= set.line < result.lines.size
      and 0 <= set.left
      and set.left + set.word.width <= result.lines[set.line] * cell_size
  }

  // And no line has a cell that its words don't reach.
  claim every line in 0..result.lines.size {
    any set in result.words {
      set.line == line and set.left + set.word.width > (result.lines[line] - 1) * cell_size
    }
  }

  var set_words = List<SetWord>(), lines = List<Int>(), left = 0
  for word in words {
    invariant set_words.is_empty() == lines.is_empty()
    invariant if set_words.last() is some(last) {
      last.line == lines.size - 1 and left == last.left + last.word.width
    }

    if lines.is_empty() or left + word.width > width * cell_size {
      lines.push(0)
      left = 0
    }

    set_words.push(SetWord { word, line: lines.size - 1, left })
    left += word.width
    lines[lines.size - 1] = cells_for(left)
  }

  Block { words: set_words, lines }
}

// The length of the longest line, in cells.
pub fn Block.width(self) -> Int { @lines.max() else 0 }

pub fn Block.area(self) -> Int { @lines.sum() }

// The fewest cells that will hold each of these words.
pub fn narrowest(words: [Word]) -> Int {
  claim every word in words { word.width <= result * cell_size }
  claim words.is_empty() or any word in words { word.width > (result - 1) * cell_size }

  cells_for(words.map(word => word.width).max() else 0)
}

// The widths, up to `most`, at which these words take a new shape, from the narrowest up.
pub fn shape_widths(words: [Word], most: Int) -> List<Int> {
  var widths = List<Int>()
  for width in narrowest(words)..=most {
    if wrap(words, width).width() == width { widths.push(width) }
  }

  widths
}
