import test_tabs { BoundingBox, BrowserTab, css, open_tab }
import ../rules/draft { Draft }
import ../rules/grid { Area }
import ../rules/hand { sent_widths }
import ../rules/sheet { Sheet }

with test_tabs

// Opens the preview of a letter that has just this body and name.
fn preview(body: Str, name: Str = "") -> (BrowserTab, Sheet) {
  tab = open_tab("/#write")
  tab.click("Start a blank letter")
  tab.type("Letter", body)
  tab.type("Your name", name)
  (tab, Draft { body, name }.proof_sheet())
}

// Where things are drawn, in pen units from the corner of the paper.
fn drawn(tab: BrowserTab, sheet: Sheet, selector: Str) -> List<BoundingBox> {
  paper = tab.bounding_box(css(".paper"))
  unit = paper.width / F64(sheet.area.width * cell_size)
  tab.bounding_boxes(css(selector)).map(box => BoundingBox {
    x: (box.x - paper.x) / unit,
    y: (box.y - paper.y) / unit,
    width: box.width / unit,
    height: box.height / unit,
  })
}

// The room is in pen units.
fn is_within(box: BoundingBox, room: Area) -> Bool {
  F64(room.x) <= box.x
    and box.x + box.width <= F64(room.x + room.width)
    and F64(room.y) <= box.y
    and box.y + box.height <= F64(room.y + room.height)
}

// The words of the body that are drawn beyond their own width or their own line.
fn strays(body: Str, headroom: Int = 0) -> List<Text> {
  (tab, sheet) = preview(body)
  boxes = drawn(tab, sheet, ".letter [data-word]")
  expect boxes.size == sheet.words().size
  var found = List<Text>()
  for i, set in sheet.words() {
    top = set.line * cell_size - headroom
    room = Area { x: set.left, y: top, width: set.word.width, height: cell_size + headroom }
    if not is_within(boxes[i], room) { found.push(set.word.text) }
  }

  found
}

test "the letters of a word in type aren't made small or pressed together" {
  (tab, sheet) = preview("Ж ЖЖЖЖЖЖЖЖЖЖ")
  [one, ten] = drawn(tab, sheet, ".typeset") else { panic("there are two words") }

  // A letter's box can be a little wider than the letter, since it's rounded out to whole pixels.
  expect ten.width >= 10.0 * (one.width - 1.0)
  expect one.height >= 16.0 and tab.count(css("[textLength]")) == 0
}

// The characters with these codes, as words of 20.
fn run_of(first: Int, last: Int) -> Text {
  characters = List.filled_by(last - first + 1, i => "{Char.of(first + i) else panic("it's one")}")
  characters.chunks(20).map(it => it.join("")).join(" ")
}

table Sample | body: Text {
  everyday   | "WOW@HOME 100% $5 #1 Straße Ærø Łódź Шишкин ЖИЖА ΩΜΕΓΑ Việt Հայաստան საქართველო שלום or سلام"
  pictures   | "🐐 🐐🐐🐐🐐🐐🐐 ❤️ 👍🏽 👨‍👩‍👧 🇬🇧 ♥ ★ → © ™ № 山羊 한국"
  latin      | "{run_of(0x21, 0x7e)} {run_of(0xa1, 0x17f)}"
  vietnamese | run_of(0x1ea0, 0x1ef9)
  greek      | "{run_of(0x391, 0x3a1)} {run_of(0x3a3, 0x3ce)}"
  cyrillic   | run_of(0x400, 0x45f)
}

// This can only judge the fonts that the test's own Chromium has.
test "a word in type is drawn within its own room" {
  set_time_limit(120s)
  expect strays(each(Sample.all).body) == []
}

test "a handwritten word is drawn within its own room, whatever it begins or ends with" {
  characters = sent_widths.map(it => it.1).join("") + "àéîõüåšç"
  var body = ""
  for character in characters.chars { body.add("{character} ") }

  expect strays(body) == []
}

test "an accent on a capital rises above its line by less than the pen's own width" {
  expect strays("À É Î Õ Ü Å Š Ç", headroom: 1) == []
}

test "the signature and the stamp are drawn on their own cells" {
  set_time_limit(120s)
  (tab, sheet) = preview("Hello.", name: each("j", "Jiggy Fyfe", "Emile W", "Шишкин 🐐"))
  for (selector, cells) in [(".signature", sheet.signature), (".stamp", sheet.stamp)] {
    room = Area {
      x: cells.x * cell_size,
      y: cells.y * cell_size,
      width: cells.width * cell_size,
      height: cells.height * cell_size,
    }

    expect drawn(tab, sheet, selector).map(box => is_within(box, room)) == [true]
  }
}
