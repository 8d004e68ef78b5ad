import test_tabs { css, open_tab }
import ../app { tally }
import ../rules/link { forged, seal }
import ../rules/puzzle { small_puzzle }

with test_tabs

test "a link opens as a puzzle, with its postscripts still to place" {
  tab = open_tab("/#{seal(small_puzzle())}")
  expect tab.title() == "From Jo · Room for a Postscript" and tally(tab) == "0 of 2 in place"
  expect tab.texts(css(".about")) == ["Beside “The goat is well.”", "Beside the PS"]
}

test "a link whose layout doesn't fit isn't offered as a puzzle" {
  tab = open_tab("/#{forged("my hat", "my very best hat")}")
  expect tab.is_visible("This letter was damaged in the post") and tab.count(css("#sheet")) == 0
}
