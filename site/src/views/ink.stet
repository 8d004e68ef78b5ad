// Handwriting, inside a drawing or among ordinary text.
import ../rules/block { Word, cell_size }
import ../rules/hand

// One word, with the top left corner of its place at the origin.
pub view Written(word: Word) {
  live strokes = hand.strokes(word.text)

  if @strokes is some(path) {
    <path class="pen" d={path} data-word={word.text}/>
  } else {
    // It's centered at its natural width, since forcing a width could press its letters together.
    <text class="typeset" x={F64(word.width) / 2.0} y={hand.baseline} data-word={word.text}>
      {word.text}
    </text>
  }
}

// One line of handwriting, inside a drawing.
pub view Line(text: Str) {
  live set_words = block.wrap(hand.words(text), 999).words

  for i, set in @set_words key i {
    <g transform="translate({set.left} 0)"><Written word={set.word}/></g>
  }
}

// A line of handwriting that takes the size and color of the text around it.
pub view Scrawl(text: Str) {
  live width = hand.words(text).sum(word => word.width)

  <svg class="scrawl" viewBox="0 0 {@width} {cell_size}" aria-hidden="true">
    <Line text={text}/>
  </svg>
  <span class="sr-only">{text}</span>
}
