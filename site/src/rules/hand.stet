// Measures words and writes them out in the page's handwriting.
import unicode
import ./alphabet { Glyph }
import ./block { Word }
import ./spacing { words_in }

// The gap between two words, in pen units. Each has half of it on either side.
pub const space = 6

// How far the baseline is below the top of its cell.
pub const baseline = 16.6

// The room that a column of text gets in a word that the pen can't write. The type in ink.css
// is chosen to fit it.
const typeset_column = 10

const slant = 0.16

// The glyphs are drawn a little squat, so that they stay clear of the lines above and below.
const stature = 0.88

// A letter, with the strokes of any accents that it carries.
data Character { glyph: Glyph, is_tall: Bool, accents: List<Str> = [] }

// Returns none if the word has anything that isn't in the alphabet.
fn spell(text: Str) -> List<Character>? {
  var characters = List<Character>()
  for symbol in unicode.nfd(text).chars {
    if alphabet.accent_for(symbol) is some(accent) {
      if characters.is_empty() { return none }
      characters[characters.size - 1].accents.push(accent)
    } else {
      glyph = try alphabet.glyph_for(symbol)
      characters.push(Character { glyph, is_tall: symbol is 'A'..='Z' })
    }
  }

  characters
}

pub fn measure(text: Str) -> Word {
  claim result.text == text

  ink = match spell(text) {
    some(characters) => characters.sum(it => it.glyph.width)
    none => unicode.display_width(text) * typeset_column
  }

  Word { text, width: max(ink, 1) + space }
}

// Whether these are all the words of the text, each one whole and in its turn.
pub spec fn are_words_of(found: [Word], text: [u8]) -> Bool {
  found.map(word => utf8_chars(word.text)) == words_in(utf8_chars(text))
}

// Splits text at its spaces, and measures each word.
pub fn words(text: Str) -> List<Word> {
  claim are_words_of(result, text)
  claim every word in result { word == measure(word.text) }

  spacing.words(text).map(word => measure(word))
}

// The SVG path of a word, from the top left corner of its place on the line. It's none for a word
// in a script that the pen doesn't know, which has to be set in type instead.
pub fn strokes(text: Str) -> Text? {
  characters = try spell(text)
  var path = "", left = F64(space) / 2.0
  for i, character in characters {
    // Nobody writes quite straight, so each letter sits a little off the line.
    lift = F64((text.size * 7 + i * 5 + character.glyph.width * 3) % 7 - 3) * 0.12
    width = F64(character.glyph.width)
    path.add(shifted(undotted(character), left, lift))
    for accent in character.accents {
      is_raised = character.is_tall and accent != alphabet.accent_for('\u{327}')
      path.add(shifted(accent, left + width * 0.45, if is_raised { lift + 4.6 } else { lift }))
    }

    left += width
  }

  path
}

// An accent takes the place of the dot on an i, which is that letter's last stroke.
fn undotted(character: Character) -> Str {
  strokes = character.glyph.strokes
  is_i = character.glyph == alphabet.glyph_for('i')
  if is_i and not character.accents.is_empty() { strokes.cut_last('M').0 } else { strokes }
}

// Moves a glyph's strokes into place, leans them to the right, and turns them SVG's way up.
fn shifted(strokes: Str, left: F64, lift: F64) -> Text {
  var path = ""
  for part in strokes.words() {
    if point_in(part) is some((x, y)) {
      across = left + x + (y - 4.5) * slant
      down = baseline - (y + lift) * stature
      path.add("{across.to_fixed(1)} {down.to_fixed(1)} ")
    } else {
      path.add(part)
    }
  }

  path
}

fn point_in(part: Str) -> (F64, F64)? {
  (x, some(y)) = part.cut(',') else return none
  (try x.to_float(), try y.to_float())
}
