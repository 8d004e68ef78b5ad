import test_tabs { css, open_tab }
import ../app { lie, tally }
import ../rules/link { foreign_link, forged, seal }
import ../rules/puzzle { small_puzzle }

with test_tabs

test "a link opens as a puzzle, with its postscripts still to place" {
  tab = open_tab("/#{seal(small_puzzle())}")
  expect tab.title() == "From Jo · Room for a Postscript" and tally(tab) == "0 of 2 in place"
  expect tab.texts(css(".about")) == ["Beside “The goat is well.”", "Beside the PS"]
}

test "a link whose layout doesn't fit isn't offered as a puzzle" {
  tab = open_tab("/#{forged("my hat", "my very best hat")}")
  expect tab.is_visible("This letter was damaged in the post") and tab.count(css("#sheet")) == 0
}

// The rules' own tests run as native code, and this runs what the browser is given.
test "a link that's already been sent gives the same shapes in the page" {
  tab = open_tab("/#{foreign_link}")
  for _ in 0..3 {
    tab.click("Hint")
    tab.click("Place it")
  }

  expect [0, 1, 2].map(index => lie(tab, index) else "on the desk") == [
    "PS: 5 wide, upside down, from column 4, row 1",
    "PPS: 5 wide, upside down, from column 7, row 5",
    "PPPS: 6 wide, upright, from column 2, row 7",
  ]
  expect tally(tab) == "3 of 3 in place"
}
