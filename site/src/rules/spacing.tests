import unicode

expect words("\u{feff} two\u{a0}goats,\r\n\tone\u{3000}山羊") == ["two", "goats,", "one", "山羊"]
expect words(" \n").is_empty()

// Links that have been sent were cut into words by `unicode.words`.
test "words are cut at the same characters as in Stet's library" {
  set_time_limit(120s)
  for code in 0..=0xffff {
    text = "a{Char.of(code) else continue}b"
    expect words(text).size == unicode.words(text).size
  }
}

test "any text has the same words as in Stet's library" (text: Text) {
  expect words(text).join(" ") == unicode.words(text).join(" ")
}
