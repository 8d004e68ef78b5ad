import test_tabs { BoundingBox, BrowserTab, css, open_tab, wait }
import ../app { lie, solve_first_letter, status, tally }

with test_tabs

test "a hint is shown first, and placed on a second press" {
  tab = open_tab("/#1")
  tab.click("Hint")
  expect status(tab) == "The PS could go in the dotted outline." and lie(tab, 0) is none
  wait(1s)
  outline = tab.bounding_box(css(".ghost-outline"))

  tab.click("Place it")
  wait(1s)
  expect lie(tab, 0) == "PS: 4 wide, running up, from column 1, row 7"
  expect tally(tab) == "1 of 2 in place" and tab.count(css(".ghost-outline")) == 0
  placed = tab.bounding_box(css("#piece-0 .outline"))
  expect (placed.x - outline.x).abs() < 3.0 and (placed.y - outline.y).abs() < 3.0
  tab.click("Undo")
  expect lie(tab, 0) is none
}

test "a hint goes away when the player finds a place of their own" {
  tab = open_tab("/#1")
  tab.click("Hint")
  tab.click(css("#slip-0"))
  expect tab.count(css(".ghost-outline")) == 1
  for key in "left left left left left down down down".words() { tab.press(key) }

  expect tab.count(css(".ghost-outline")) == 0 and tab.is_visible("Hint")
}

test "hints finish the last letter" {
  tab = open_tab("/#8")
  for _ in 0..8 {
    tab.click("Hint")
    tab.click("Place it")
  }

  expect tally(tab) == "8 of 8 in place" and tab.is_disabled("Hint")
  expect tab.texts(css("nav .posted")) == ["8"] and not tab.is_visible("Next letter")
}

test "on a phone nothing overflows, and the sheet stays still when it's finished" {
  tab = open_tab("/#1")
  tab.resize(360, 740)
  before = tab.bounding_box(css("#sheet"))
  solve_first_letter(tab)
  wait(2s)
  expect tab.is_visible("Next letter") and tab.bounding_box(css("#sheet")) == before
  expect before.x >= 0.0 and before.x + before.width <= 360.0
  expect not tab.overflows_horizontally(css(".screen"))
  tab.click("Write your own")
  expect not tab.overflows_horizontally(css(".screen"))
}

// The cells of the first letter's sheet that a drawing covers, as its column, row, width and
// height.
fn cells_under(tab: BrowserTab, drawn: BoundingBox) -> List<F64> {
  sheet = tab.bounding_box(css("#sheet"))
  [drawn.x - sheet.x, drawn.y - sheet.y, drawn.width, drawn.height].map(
    it => (it * 15.0 / sheet.width).round()
  )
}

// The cell that the middle of a word is drawn in.
fn cell_of(tab: BrowserTab, within: Str, word: Str) -> (F64, F64) {
  sheet = tab.bounding_box(css("#sheet"))
  drawn = tab.bounding_box(css("{within} [data-word='{word}']"))
  (x, y) = (drawn.x + drawn.width / 2.0 - sheet.x, drawn.y + drawn.height / 2.0 - sheet.y)
  ((x * 15.0 / sheet.width).floor(), (y * 15.0 / sheet.width).floor())
}

test "the letter and its marked passages are drawn on their own cells" {
  tab = open_tab("/#1")
  expect cell_of(tab, ".letter", "Dear") == (3.0, 2.0)
  expect cell_of(tab, ".letter", "Do") == (6.0, 4.0)
  marks = tab.bounding_boxes(css("[data-passage='1'] rect")).map(it => cells_under(tab, it))
  expect marks == [[3.0, 3.0, 10.0, 1.0], [3.0, 4.0, 3.0, 1.0]]
}

// It starts as 6 cells by 4 from the cell (5, 3). "PS" begins its first line, and "goat." its last.
test "a postscript and its words are drawn on their own cells, at every turn" {
  tab = open_tab("/#1")
  tab.click(css("#slip-0"))
  for (area, first, last) in [
    ([5.0, 3.0, 6.0, 4.0], (5.0, 3.0), (5.0, 6.0)),
    ([6.0, 2.0, 4.0, 6.0], (9.0, 2.0), (6.0, 2.0)),
    ([5.0, 3.0, 6.0, 4.0], (10.0, 6.0), (10.0, 3.0)),
    ([6.0, 2.0, 4.0, 6.0], (6.0, 7.0), (9.0, 7.0)),
  ] {
    wait(1s)
    expect cells_under(tab, tab.bounding_box(css("#piece-0 .outline"))) == area
    expect cell_of(tab, "#piece-0", "PS") == first and cell_of(tab, "#piece-0", "goat.") == last
    tab.click("Turn")
  }
}

test "a postscript has the ink of what it comments on" {
  tab = open_tab("/#3")
  for (ink, passage, slips) in [(0, "1", 2), (1, "2", 1), (2, "3", 1)] {
    expect tab.attribute(css(".passage.ink-{ink}"), "data-passage") == passage
    expect tab.count(css(".slips > .ink-{ink}")) == slips
  }

  tab.click(css("#slip-1"))
  expect tab.attribute(css(".pointed-at"), "data-passage") == "2"
  expect tab.count(css(".ink-1 > #piece-1")) == 1
}
