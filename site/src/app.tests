import test_tabs { BrowserTab, css, open_tab, role }

with test_tabs

// The first letter's sheet. The PS is about passage 3, and the PPS about passage 1.
//
//     0123456789ABCDE
//   0 ............$$$
//   1 ............$$$
//   2 ...00000....$$$
//   3 ...1111111111..
//   4 ...1122222222..
//   5 ...33333333333.
//   6 ........444444.
//   7 ........4444...
//   8 ........4444...
//   9 ...............

pub fn status(tab: BrowserTab) -> Text { tab.texts(css("main [role=status]")).join("") }

pub fn tally(tab: BrowserTab) -> Text { tab.texts(css(".tally")).join("") }

// How a postscript lies on the sheet, or none if it isn't there.
pub fn lie(tab: BrowserTab, index: Int) -> Text? {
  if tab.count(css("#piece-{index}")) == 0 { return none }
  tab.attribute(css("#piece-{index}"), "aria-label")
}

pub fn press_all(tab: BrowserTab, keys: Str) {
  for key in keys.words() { tab.press(key) }
}

test "the slips say what each postscript has to touch" {
  tab = open_tab("/")
  expect tab.texts(css(".about")) == [
    "Beside “There is nothing to worry about.”",
    "Beside “I have arrived and the house is lovely.”",
  ]
  expect tally(tab) == "0 of 2 in place"
  expect tab.is_disabled("Turn") and tab.is_disabled("Undo") and tab.is_disabled("Start over")
}

pub fn solve_first_letter(tab: BrowserTab) {
  tab.click(css("#slip-0"))
  press_all(tab, "left left left left left down down down")
  tab.click(css("#slip-1"))
  press_all(tab, "r up left left left left left left left")
}

test "the first letter is solved with the keys, and the page says what's wrong on the way" {
  tab = open_tab("/")
  tab.press("n")
  expect lie(tab, 0) == "PS: 6 wide, upright, from column 6, row 4"
  expect status(tab) == "The PS is on top of something. Move it, reshape it or turn it."

  // Three lines of 5, 5 and 6 cells are over the letter, and the fourth is clear of it.
  expect tab.count(css(".clash")) == 16

  press_all(tab, "left left left left left left down down down")
  expect lie(tab, 0) == "PS: 6 wide, upright, from column 1, row 7"
  expect status(tab) == "The PS is in place." and tally(tab) == "1 of 2 in place"
  expect tab.count(css(".clash")) == 0

  press_all(tab, "n r up left left left left left left left")
  expect lie(tab, 1) == "PPS: 6 wide, running down, from column 1, row 1"
  expect status(tab) == "Everything fits." and tally(tab) == "2 of 2 in place"
}

test "a postscript that's in the clear but away from its passage isn't in place" {
  tab = open_tab("/")
  tab.click(css("#slip-1"))
  press_all(tab, "left left left left left left down down down down")
  expect status(tab)
    == "The PPS has to touch “I have arrived and the house is lovely.” along an edge."
  expect tab.texts(css("#standing-1")) == ["Not touching"] and tally(tab) == "0 of 2 in place"
}

// The words that are drawn for a postscript, with a slash wherever they go on to a new line.
fn drawn_words(tab: BrowserTab, index: Int) -> Text {
  var words = List<Text>()
  for n in 1..=tab.count(css("#piece-{index} .word")) {
    word = "#piece-{index} .word:nth-of-type({n})"
    style = tab.attribute(css(word), "style") else ""
    if n > 1 and style.contains("translate(0px") { words.push("/") }
    words.push(tab.attribute(css("{word} path"), "data-word") else "?")
  }

  words.join(" ")
}

test "narrowing rewraps the words, and stops at the longest" {
  tab = open_tab("/")
  tab.click(css("#slip-0"))
  expect drawn_words(tab, 0) == "PS You did not / mention that / there would be a / goat."
  for _ in 0..3 { tab.click("Narrower") }

  expect drawn_words(tab, 0) == "PS You / did not / mention / that / there / would be / a goat."
  expect tab.is_disabled("Narrower")
  tab.click("Wider")
  expect lie(tab, 0) == "PS: 4 wide, upright, from column 6, row 4"
  tab.click("6 wide")
  expect drawn_words(tab, 0) == "PS You did not / mention that / there would be a / goat."
}

test "a postscript that's turned too long for the paper is told so" {
  tab = open_tab("/")
  tab.click(css("#slip-0"))
  tab.click("15 wide")
  tab.click("Turn")
  expect status(tab) == "The PS runs off the paper. Try another width, or turn it."
}

test "taking back and starting over can be undone and redone" {
  tab = open_tab("/")
  tab.click(css("#slip-0"))
  tab.click(css("#slip-1"))
  tab.click("Take back")
  expect lie(tab, 0) is not none and lie(tab, 1) is none
  tab.click("Undo")
  tab.click("Start over")
  expect lie(tab, 0) is none and lie(tab, 1) is none
  tab.press("ctrl+z")
  expect lie(tab, 0) is not none and lie(tab, 1) is not none
  tab.click("Redo")
  expect lie(tab, 0) is none and tab.is_disabled("Redo")
}

test "the help explains the keys, which do nothing to the letter behind it" {
  tab = open_tab("/")
  tab.click(css("#slip-0"))
  before = lie(tab, 0)
  tab.click("How to play")
  tab.click("Keys")
  expect tab.is_visible("Make it narrower")
  press_all(tab, "r q left escape")
  expect not tab.is_visible("Got it") and lie(tab, 0) == before
}

test "nothing that's pressed or typed breaks the page" {
  set_time_limit(180s)
  tab = open_tab(each("/#3", "/#8", "/#write"))
  tab.run_random_steps(60)
  expect tab.texts(css("h1")) == ["Room for a Postscript"]
}
