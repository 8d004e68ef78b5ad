// Cuts text into words. `unicode.words` does the same, but doesn't promise enough to prove from.

// Unicode's white space, and the byte order mark, which pasted text sometimes has.
spec fn is_gap(code: Int) -> Bool {
  code is 9..=13 | 0x20 | 0x85 | 0xa0 | 0x1680 | 0x2000..=0x200a | 0x2028 | 0x2029 | 0x202f | 0x205f
    | 0x3000 | 0xfeff
}

// The words among these code points: all that's between one gap and the next, in order.
pub spec fn words_in(codes: [Int]) -> [[Int]] {
  codes.split_where(is_gap).filter(part => part.size > 0)
}

pub fn words(text: Str) -> List<Text> {
  claim result.map(word => utf8_chars(word)) == words_in(utf8_chars(text))

  var found = List<Text>(), word = ""
  for character in text.chars {
    invariant every code in utf8_chars(word) { not is_gap(code) }
    invariant found.map(it => utf8_chars(it)) + words_in(utf8_chars(word) + utf8_chars(_rest))
      == words_in(utf8_chars(text))

    if not character.is_space() and character != '\u{feff}' {
      proof utf8_push(word, Int(character))
      word.push_char(character)
    } else {
      proof gap_parts_words(utf8_chars(word), Int(character), utf8_chars(_rest))
      proof gapless_is_one_word(utf8_chars(word))
      if not word.is_empty() { found.push(replace(edit word, "")) }
    }
  }

  proof gapless_is_one_word(utf8_chars(word))
  if not word.is_empty() { found.push(word) }
  found
}

proof fn gap_parts_words(before: [Int], gap: Int, after: [Int]) {
  require is_gap(gap)
  claim words_in(before + [gap] + after) == words_in(before) + words_in(after)
}

proof fn gapless_is_one_word(codes: [Int]) {
  require every code in codes { not is_gap(code) }
  claim words_in(codes) == if codes.size == 0 { [] } else { [codes] }
}
