import test_tabs { css, open_tab, wait }
import ../app { lie, solve_first_letter, tally }

with test_tabs

test "solving a letter postmarks it, brings a reply and leads to the next" {
  tab = open_tab("/")
  expect tab.count(css(".postmark")) == 0 and not tab.is_visible("Next letter")
  solve_first_letter(tab)
  wait(2s)
  expect tab.count(css(".postmark")) == 1
  expect tab.texts(css(".telegram p")) == ["HIS NAME IS GERALD STOP DO NOT LET HIM INDOORS STOP"]
  expect tab.texts(css("nav .posted")) == ["1"]

  tab.click("Next letter")
  expect tab.title() == "Settling In · Room for a Postscript" and tally(tab) == "0 of 3 in place"
  expect tab.is_disabled("Undo")
  tab.back()
  expect tab.texts(css("nav [aria-current]")) == ["1"] and tally(tab) == "2 of 2 in place"
}

test "the page opens at the first letter that hasn't been posted" {
  tab = open_tab("/")
  solve_first_letter(tab)
  tab.click("Start over")
  tab.visit("/")
  expect tab.texts(css("nav [aria-current]")) == ["2"]
  tab.click("Letter 1: Safely Arrived, posted")
  expect tally(tab) == "0 of 2 in place"
}

test "an address that names no letter opens the first" {
  expect open_tab(each("/#0", "/#9", "/#goat")).texts(css("nav [aria-current]")) == ["1"]
}

test "each letter's layout is kept, through a reload too" {
  tab = open_tab("/#1")
  tab.click(css("#slip-0"))
  tab.click("Narrower")
  tab.click("Letter 3: Tea with the Vicar")
  expect lie(tab, 0) is none
  tab.reload()
  tab.click("Letter 1: Safely Arrived")
  expect lie(tab, 0) == "PS: 5 wide, upright, from column 6, row 4"
}

test "two tabs on one letter keep up with each other" {
  (first, second) = (open_tab("/#1"), open_tab("/#1"))
  first.click(css("#slip-0"))
  second.click(css("#slip-1"))
  expect lie(first, 0) == lie(second, 0) and lie(first, 0) is not none
  expect lie(first, 1) == lie(second, 1) and lie(first, 1) is not none
  expect first.is_disabled("Undo")
}

test "a damaged save leaves the postscripts on the desk" {
  tab = open_tab("/#1")
  far_away = `{"layout":[{"width":3,"turn":"upright","start":{"x":1000000,"y":0}},null]}`
  tab.store(:local, "layout 1", each("nonsense", `{"layout":[null]}`, far_away))
  tab.reload()
  expect tab.texts(css(".slip.waiting .about")).size == 2
}

test "the letter to Tom is answered by Tom" {
  tab = open_tab("/#7")
  for _ in 0..7 {
    tab.click("Hint")
    tab.click("Place it")
  }

  wait(2s)
  expect tab.texts(css(".telegram small")).map(it => it.lower_ascii()) == ["telegram from tom"]
}
