import test_tabs { BoundingBox, BrowserTab, css, open_tab }
import ../rules/draft { Draft }

with test_tabs

// Previews a letter with just this body. It returns where each word in type is drawn, in pen units
// from the corner of the paper.
fn typeset_boxes(tab: BrowserTab, body: Str) -> List<BoundingBox> {
  tab.click("Start a blank letter")
  tab.type("Letter", body)
  paper = tab.bounding_box(css(".paper"))
  unit = paper.width / F64(Draft { body }.proof_sheet().area.width * cell_size)
  tab.bounding_boxes(css(".letter .typeset")).map(box => BoundingBox {
    x: (box.x - paper.x) / unit,
    y: (box.y - paper.y) / unit,
    width: box.width / unit,
    height: box.height / unit,
  })
}

test "the letters of a word in type aren't made small or pressed together" {
  tab = open_tab("/#write")
  [one, ten] = typeset_boxes(tab, "Ж ЖЖЖЖЖЖЖЖЖЖ") else { panic("there are two words") }

  // A letter's box can be a little wider than the letter, since it's rounded out to whole pixels.
  expect ten.width >= 10.0 * (one.width - 1.0)
  expect one.height >= 16.0 and tab.count(css("[textLength]")) == 0
}

// The characters with these codes, as words of 20.
fn run_of(first: Int, last: Int) -> Text {
  characters = List.filled_by(last - first + 1, i => "{Char.of(first + i) else panic("it's one")}")
  characters.chunks(20).map(it => it.join("")).join(" ")
}

table Sample | body: Text {
  everyday   | "WOW@HOME 100% $5 #1 Straße Ærø Łódź Шишкин ЖИЖА ΩΜΕΓΑ Việt Հայաստան საქართველო שלום or سلام"
  pictures   | "🐐 🐐🐐🐐🐐🐐🐐 ❤️ 👍🏽 👨‍👩‍👧 🇬🇧 ♥ ★ → © ™ № 山羊 한국"
  latin      | "{run_of(0x21, 0x7e)} {run_of(0xa1, 0x17f)}"
  vietnamese | run_of(0x1ea0, 0x1ef9)
  greek      | "{run_of(0x391, 0x3a1)} {run_of(0x3a3, 0x3ce)}"
  cyrillic   | run_of(0x400, 0x45f)
}

// This can only judge the fonts that the test's own Chromium has.
test "a word in type is drawn within its own room" {
  set_time_limit(120s)
  body = each(Sample.all).body
  words = Draft { body }.proof_sheet().words().filter(it => hand.strokes(it.word.text) is none)
  boxes = typeset_boxes(open_tab("/#write"), body)
  expect boxes.size == words.size
  for i, set in words {
    (box, top) = (boxes[i], F64(set.line * cell_size))
    is_within_word = F64(set.left) <= box.x and box.x + box.width <= F64(set.right())
    is_within_line = top <= box.y and box.y + box.height <= top + F64(cell_size)
    expect (set.word.text, is_within_word, is_within_line) == (set.word.text, true, true)
  }
}
