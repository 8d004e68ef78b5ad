type WordWidth = Int where 1 <= it <= 150
type Width = Int where 1 <= it <= 20

fn words_of(widths: [Int]) -> List<Word> { widths.map(width => Word { text: "w{width}", width }) }

test "narrowing a block wraps its words and changes its edge" {
  words = words_of([30, 40, 20, 70, 10])
  expect wrap(words, 8).lines == [8]
  expect wrap(words, 7).lines == [7, 1]
  expect wrap(words, 4).lines == [4, 4]
  expect wrap(words, 3).lines == [3, 1, 3, 1]
  expect wrap(words, 4).words.map(set => (set.line, set.left))
    == [(0, 0), (0, 30), (0, 70), (1, 0), (1, 70)]
}

test "a word that exactly fills the line stays on it" {
  expect wrap(words_of([24, 24]), 2).lines == [2]
  expect wrap(words_of([24, 25]), 2).lines == [1, 2]
}

test "a word that's too wide is left whole" {
  expect wrap(words_of([10, 100, 10]), 2).lines == [1, 5, 1]
}

expect wrap([], 5).lines.is_empty()
expect shape_widths(words_of([30, 40, 20, 70, 10]), 20) == [3, 4, 7, 8]
expect shape_widths(words_of([30, 40, 20, 70, 10]), 6) == [3, 4]

test "the shape widths give every shape there is" (widths: List<WordWidth>, width: Width) {
  words = words_of(widths.map(it => Int(it)))
  if width < narrowest(words) { return }
  expect shape_widths(words, width).count(it => wrap(words, it) == wrap(words, width)) == 1
}
