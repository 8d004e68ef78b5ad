import ./block { cells_for }
import ./letter { Postscript }

// A small letter for other tests to share. Its sheet is drawn in the first test below.
pub fn small_letter() -> Letter {
  Letter {
    greeting: "Dear Al,",
    body: "The goat is well. So am I.\nCome soon.",
    closing: "Love,",
    name: "Jo",
    postscripts: [
      Postscript { text: "He ate my hat.", subject: :passage(1) },
      Postscript { text: "And yours.", subject: :postscript(0) },
    ],
  }
}

pub const small_paper = Paper { line_width: 7, top: 1, right: 3, bottom: 1, left: 2 }

pub fn small_sheet() -> Sheet {
  write_out(small_letter(), small_paper) else panic("the small letter suits its paper")
}

// Shows each passage by its number, each of `prints` by a letter, and the stamp as $.
pub fn map_of(sheet: Sheet, prints: [List<Cell>] = []) -> List<Text> {
  List.filled_by(sheet.area.height, y => {
    List.filled_by(sheet.area.width, x => mark_at(sheet, prints, Cell { x, y })).join("")
  })
}

fn mark_at(sheet: Sheet, prints: [List<Cell>], cell: Cell) -> Text {
  if prints.find_where(it => it.has(cell)) is some(index) { return "{Char("abcdefgh"[index])}" }
  if not sheet.taken.has(cell) { return "." }
  if sheet.passages.find_where(it => it.has(cell)) is some(number) { return "{number}" }
  if sheet.stamp.has(cell) { "$" } else { "?" }
}

// In pen units, the greeting is 68 wide, the first sentence 128, "So" 24 and "am I." 45.
test "a letter is written between its margins, with the stamp in the corner" {
  expect map_of(small_sheet()) == [
    ".........$$$",
    "..000....$$$",
    "..1111112$$$",
    "..22........",
    "..3333......",
    ".......44...",
    ".......44...",
    ".......44...",
    "............",
  ]
  expect small_sheet().signature == Area { x: 7, y: 6, width: 2, height: 2 }
  expect small_sheet().free_count() == 108 - 31
}

test "a gap goes between paragraphs, and a missing greeting or name takes no room" {
  bare = Letter { ..small_letter(), greeting: " ", closing: "", name: "" }
  paper = Paper { line_width: 10, top: 0, right: 3, bottom: 0, left: 0, gap: 1 }
  sheet = write_out(bare, paper) else panic("it suits")
  expect map_of(sheet) == ["111111222.$$$", "..........$$$", "3333......$$$", "............."]
}

test "paper that doesn't suit the letter is refused" {
  expect write_out(small_letter(), Paper { ..small_paper, right: 1 }) is none
  expect write_out(small_letter(), Paper { ..small_paper, line_width: 1 }) is none
  expect write_out(small_letter(), Paper { ..small_paper, line_width: 28 }) is none
  expect write_out(Letter { ..small_letter(), body: "", closing: "", name: "" }, small_paper)
    is none
}

type Narrow = Int where 0 <= it <= 5

test "every word is on the sheet, in cells that are taken just once" (
  body: Text,
  width: LineWidth,
  margin: Narrow,
) {
  written = Letter { ..small_letter(), body: "Yes. " + body.first_bytes(400) }
  paper = Paper { line_width: width, top: 3, right: margin, bottom: margin, left: margin }
  sheet = write_out(written, paper) else return

  expect sheet.words().map(it => it.word) == hand.words("Dear Al, {written.body} Love,")
  expect Set.of(sheet.taken).size == sheet.taken.size
  expect sheet.taken.all(cell => sheet.area.has(cell))
  for set in sheet.words() {
    for x in set.left / cell_size..cells_for(set.right()) {
      expect sheet.taken.has(Cell { x, y: set.line })
    }
  }
}
