import codec
import sha256

// g, o, a and t are 9, 8, 9 and 6 wide, and the space is 6.
expect measure("goat").width == 38

expect words(" two\u{a0}goats,\n\tone  hat ").map(it => it.text) == ["two", "goats,", "one", "hat"]

test "an accent adds a stroke but no width, however it's encoded" {
  expect measure("café").width == measure("cafe").width
  expect measure("cafe\u{301}").width == measure("cafe").width
  expect stroke_count("é") == stroke_count("e") + 1
  expect stroke_count("í") == stroke_count("i")
}

fn stroke_count(text: Str) -> Int {
  (strokes(text) else panic("the pen can write this")).bytes.count(it => it == 'M')
}

test "a word in another script is measured by its columns, and left for type" {
  expect strokes("коза") is none and measure("коза").width == 46
  expect strokes("山羊") is none and measure("山羊").width == 46
  expect strokes("\u{301}") is none
}

test "any text can be measured and written" (text: Text) {
  expect measure(text).width > space
  _ = strokes(text)
}

test "every glyph is a path that stays near its own room" {
  for code in 33..0x2100 {
    glyph = alphabet.glyph_for(Char.of(code) else continue) else continue
    expect glyph.strokes.starts_with("M ")
    for part in glyph.strokes.words() {
      if part is "M" | "L" | "Q" | "C" { continue }
      (x, y) = point_in(part) else panic("{part} isn't a point")
      expect -4.0 <= x <= F64(glyph.width) + 4.0 and -8.0 <= y <= 19.0
    }
  }
}

// A link has a letter's words but not their widths, so every link that's been sent relies on the
// widths in the tests below. If one of them fails, put the width back.
pub const sent_widths: List<(Int, Text)> = [
  (3, `.,'’‘`),
  (4, `:;`),
  (5, `ijl!()`),
  (6, `ft"“”⁴⁵⁶⁷⁸`),
  (7, `crsI1-/`),
  (8, `ekovxz`),
  (9, `abdghnpquyFJL023456789?+`),
  (10, `EPSTY£`),
  (11, `BCKRVXZ`),
  (12, `wADGHNU…–—&`),
  (13, `OQ`),
  (14, `m`),
  (15, `M`),
  (16, `W`),
]

test "each character that the pen knows is as wide as sent links expect" {
  for (width, characters) in sent_widths {
    for character in characters.chars {
      expect (character, measure("{character}").width) == (character, width + 6)
    }
  }
}

test "a handwritten word is as wide as its characters, whichever are neighbors" {
  for (first_width, firsts) in sent_widths {
    for (second_width, seconds) in sent_widths {
      for first in firsts.chars {
        for second in seconds.chars {
          word = "{first}{second}"
          expect (word, measure(word).width) == (word, first_width + second_width + 6)
        }
      }
    }
  }
}

test "a word in type is as wide as sent links expect" {
  for (word, width) in [
    ("100%", 46),
    ("Straße", 66),
    ("e\u{304}", 16),
    ("한국", 46),
    ("नमस्ते", 46),
    ("❤️", 26),
    ("🇬🇧", 26),
    ("👍🏽", 26),
    ("👨‍👩‍👧", 26),
    ("\u{200b}", 7),
  ] {
    expect (word, measure(word).width) == (word, width)
  }
}

// This also notices a character that's added to the alphabet, and a new version of Unicode.
test "no character at all has changed its width" {
  set_time_limit(120s)
  var widths = List<u8>()
  for code in 0..=0x10ffff {
    if Char.of(code) is some(character) { widths.push(u8(measure("{character}").width)) }
  }

  expect codec.hex(sha256.sha256(widths))
    == "23e400088787dd9e44b9791440ea698b80e704b9fa654caf7ffdbf19f596bffd"
}
