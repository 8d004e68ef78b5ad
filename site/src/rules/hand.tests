// g, o, a and t are 9, 8, 9 and 6 wide, and the space is 6.
expect measure("goat").width == 38

expect words(" two\u{a0}goats,\n\tone  hat ").map(it => it.text) == ["two", "goats,", "one", "hat"]

test "an accent adds a stroke but no width, however it's encoded" {
  expect measure("café").width == measure("cafe").width
  expect measure("cafe\u{301}").width == measure("cafe").width
  expect stroke_count("é") == stroke_count("e") + 1
  expect stroke_count("í") == stroke_count("i")
}

fn stroke_count(text: Str) -> Int {
  (strokes(text) else panic("the pen can write this")).bytes.count(it => it == 'M')
}

test "a word in another script is measured by its columns, and left for type" {
  expect strokes("коза") is none and measure("коза").width == 46
  expect strokes("山羊") is none and measure("山羊").width == 46
  expect strokes("\u{301}") is none
}

test "any text can be measured and written" (text: Text) {
  expect measure(text).width > space
  _ = strokes(text)
}

test "every glyph is a path that stays near its own room" {
  for code in 33..0x2100 {
    glyph = alphabet.glyph_for(Char.of(code) else continue) else continue
    expect glyph.strokes.starts_with("M ")
    for part in glyph.strokes.words() {
      if part is "M" | "L" | "Q" | "C" { continue }
      (x, y) = point_in(part) else panic("{part} isn't a point")
      expect -4.0 <= x <= F64(glyph.width) + 4.0 and -8.0 <= y <= 19.0
    }
  }
}
