import ./hand
import ./options { options_for }

test "every episode's solution fits" {
  episode = episodes[each(0..episodes.size)]
  expect Puzzle.of(episode.letter, episode.paper, episode.solution) is not none
}

test "the pen can write every word of every episode" {
  sheet = episodes[each(0..episodes.size)].puzzle().sheet
  expect sheet.words().all(set => hand.strokes(set.word.text) is not none)
  expect sheet.pieces.all(piece => piece.words.all(word => hand.strokes(word.text) is not none))
}

test "the first letter can be solved without turning anything, as its tip supposes" {
  sheet = episodes[0].puzzle().sheet
  upright =
    sheet.pieces.map(piece => options_for(sheet, piece).filter(it => it.placement.turn == :upright))
  expect upright[0].any(a => upright[1].any(b => layout.fits(sheet, [a.placement, b.placement])))
}
