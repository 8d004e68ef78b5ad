import test_tabs { BrowserTab, css, open_blank_tab, open_tab, wait }
import ../app { lie, status }

with test_tabs

// The middle of a cell, in the sheet's own units.
fn middle_of(x: Int, y: Int) -> (F64, F64) { (F64(x * 24 + 12), F64(y * 24 + 12)) }

fn point_at_cell(tab: BrowserTab, x: Int, y: Int) {
  (left, top) = middle_of(x, y)
  tab.point_at(css("#sheet"), left, top)
}

// Opens the first letter with the PS over its passage, from the cell (5, 3).
fn with_ps_down(tab: BrowserTab) -> BrowserTab {
  tab.visit("/")
  tab.click(css("#slip-0"))
  wait(1s)
  tab
}

const at_first = "PS: 6 wide, upright, from column 6, row 4"

test "a postscript is dragged from its slip into place, and off the paper again" {
  tab = open_tab("/")
  tab.point_at(css("#slip-0"), 40.0, 30.0)
  tab.pointer_down()
  tab.point_at(css("#slip-0"), 20.0, 30.0)
  point_at_cell(tab, 1, 9)
  tab.pointer_up()
  expect lie(tab, 0) == "PS: 6 wide, upright, from column 1, row 7"
  expect status(tab) == "The PS is in place."

  tab.drag(css("#piece-0"), css("#slip-1"))
  expect lie(tab, 0) is none and lie(tab, 1) is none
}

test "a drag from a slip that never reaches the paper puts nothing down" {
  tab = open_tab("/")
  tab.point_at(css("#slip-0"), 200.0, 30.0)
  tab.pointer_down()
  tab.point_at(css("#slip-0"), 150.0, 30.0)
  expect status(tab) == "Bring it over the paper to put it down." and tab.count(css(".clash")) == 0
  tab.pointer_up()
  expect lie(tab, 0) is none and tab.is_disabled("Undo")
  tab.click(css("#slip-0"))
  expect lie(tab, 0) == at_first
}

test "the tab reshapes a postscript, the knob turns it, and bare paper lets go of it" {
  tab = with_ps_down(open_blank_tab())
  tab.hover(css("#tab"))
  tab.pointer_down()
  point_at_cell(tab, 8, 3)
  tab.pointer_up()
  expect lie(tab, 0) == "PS: 3 wide, upright, from column 6, row 4"

  tab.hover(css("#knob"))
  tab.pointer_down()
  tab.pointer_up()
  expect lie(tab, 0) == "PS: 3 wide, running down, from column 4, row 6"

  point_at_cell(tab, 0, 0)
  tab.pointer_down()
  tab.pointer_up()
  expect status(tab) == "Pick up a postscript." and tab.count(css("#tab")) == 0
}

test "Escape in the middle of a drag puts the postscript back" {
  tab = with_ps_down(open_blank_tab())
  point_at_cell(tab, 7, 4)
  tab.pointer_down()
  point_at_cell(tab, 4, 5)
  expect lie(tab, 0) == "PS: 6 wide, upright, from column 3, row 5"
  tab.press("escape")
  point_at_cell(tab, 3, 6)
  tab.pointer_up()
  expect lie(tab, 0) == at_first
}

test "a second finger doesn't disturb a drag, and a canceled touch undoes it" {
  blank = open_blank_tab()
  blank.add_touch_screen()
  tab = with_ps_down(blank)
  (sheet, from, to, corner) = (css("#sheet"), middle_of(7, 4), middle_of(4, 5), middle_of(0, 0))
  tab.finger_down(sheet, from.0, from.1)
  tab.finger_down(sheet, corner.0, corner.1, finger: 2)
  tab.finger_up(finger: 2)
  tab.finger_move(sheet, to.0, to.1)
  expect lie(tab, 0) == "PS: 6 wide, upright, from column 3, row 5"
  tab.cancel_touch()
  expect lie(tab, 0) == at_first
}
