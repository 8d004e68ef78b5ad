import test_tabs { BrowserTab, becomes_true, css, open_tab, role, wait }
import ../app { status, tally }

with test_tabs

fn search(tab: BrowserTab) {
  tab.click("Find a layout")
  _ = becomes_true(60s, () => status(tab) != "Trimming the margins…")
}

fn type_a_letter(tab: BrowserTab) {
  tab.click("Start a blank letter")
  tab.type("Greeting", "Dear Bo,")
  tab.type("Letter", "I made soup. It is blue.")
  tab.type("Your name", "Zoë")
  tab.type("PS", "Not on purpose.")
  tab.type("What the PS is about", "It is blue.")
  tab.click("Add a postscript")
  tab.type("PPS", "Well, partly.")
  tab.type("What the PPS is about", "The PS")
}

test "a typed letter reaches a friend as a puzzle that can be finished" {
  tab = open_tab("/#write")
  type_a_letter(tab)
  expect not tab.is_visible("Copy link")
  search(tab)
  tab.click("Copy link")
  address = tab.copied() else panic("the link was copied")
  expect address == tab.value("Link") and address.starts_with("http")

  friend = open_tab("/#{address.cut('#').1 else ""}", browser: "friend")
  expect friend.texts(css("h2")) == ["From Zoë"]
  expect friend.texts(css(".about")) == ["Beside “It is blue.”", "Beside the PS"]
  expect friend.name_of(css("#slip-1")) == "PPS Well, partly."
  for _ in 0..2 {
    friend.click("Hint")
    friend.click("Place it")
  }

  wait(2s)
  expect tally(friend) == "2 of 2 in place" and friend.is_visible("Write back")
  expect friend.count(css("nav .posted")) == 0
}

test "a sentence with a time of day in it is offered, colored and named whole" {
  tab = open_tab("/#write")
  tab.click("Start a blank letter")
  tab.type("Letter", "Come at 7 p.m. on Friday. Bring cake.")
  tab.type("PS", "Or eight.")
  expect tab.texts(css("#afterthought-0 ~ select option"))
    == ["Choose a passage", "Come at 7 p.m. on Friday.", "Bring cake."]
  tab.type("What the PS is about", "Come at 7 p.m. on Friday.")
  search(tab)

  friend = open_tab("/#{tab.value("Link").cut('#').1 else ""}", browser: "friend")
  expect friend.texts(css(".about")) == ["Beside “Come at 7 p.m. on Friday.”"]
  expect friend.count(css(".slips > .ink-0")) == 1
  colored = friend.bounding_box(css(".passage.ink-0"))
  for i, word in "Come at 7 p.m. on Friday. Bring cake.".words().list() {
    box = friend.bounding_box(css(".letter > :nth-child({i + 1})"))
    (x, y) = (box.x + box.width / 2.0, box.y + box.height / 2.0)
    is_colored =
      colored.x < x < colored.x + colored.width and colored.y < y < colored.y + colored.height
    expect (word, is_colored) == (word, i < 6)
  }
}

test "any edit withdraws the offer" {
  set_time_limit(120s)
  tab = open_tab("/#write")
  search(tab)
  expect tab.is_visible("Copy link")
  match each(0..10) {
    0 => tab.type("PS", "Something much longer than it was before.")
    1 => tab.type("What the PS is about", "Dear Sam,")
    2 => tab.click("Remove the PPS")
    3 => tab.click("Add a postscript")
    4 => tab.type("Greeting", "Dear Pam,")
    5 => tab.paste("Letter", " Sorry.")
    6 => tab.type("Closing", "Your fiend,")
    7 => tab.type("Your name", "Alec")
    8 => tab.click("Start a blank letter")
    else => tab.click("Fiendish")
  }

  expect not tab.is_visible("Copy link") and not tab.is_visible("Try it yourself")
}

test "an edit in another tab withdraws the offer, and the next link has that edit" {
  (tab, other) = (open_tab("/#write"), open_tab("/#write"))
  search(tab)
  expect tab.is_visible("Copy link")
  other.type("PS", "The bell still works.")
  expect not tab.is_visible("Copy link")

  search(tab)
  friend = open_tab("/#{tab.value("Link").cut('#').1 else ""}", browser: "friend")
  expect friend.name_of(css("#slip-0")) == "PS The bell still works."
}

test "typing during a search stops it, and nothing is offered for the old letter" {
  tab = open_tab("/#write")
  tab.click("Find a layout")
  wait(70ms)
  expect status(tab) == "Trimming the margins…" and not tab.is_visible("Copy link")
  tab.type("Your name", "Alexa")
  wait(30s)
  tab.type("Your name", "Alex")
  expect not tab.is_visible("Copy link") and tab.is_enabled("Find a layout")
}

test "a letter with no layout isn't offered" {
  tab = open_tab("/#write")
  tab.click("Start a blank letter")
  tab.type("Letter", "I.")

  // One cell has only four sides to touch.
  for i, name in ["PS", "PPS", "PPPS", "P⁴S", "P⁵S"] {
    if i > 0 { tab.click("Add a postscript") }
    tab.type(name, "No.")
    tab.type("What the {name} is about", "I.")
  }

  search(tab)
  expect status(tab).starts_with("No layout was found.") and not tab.is_visible("Copy link")
}

test "a half-filled form says what's missing" {
  tab = open_tab("/#write")
  tab.click("Add a postscript")
  expect tab.is_focused("P⁴S")
  tab.click("Find a layout")
  expect tab.texts(css(".alert")) == ["The P⁴S is blank. Write it, or remove it."]
  tab.type("P⁴S", "Sorry.")
  expect tab.count(css(".alert")) == 0
  tab.click("Find a layout")
  expect tab.texts(css(".alert")) == ["Choose what the P⁴S is about."]
}

test "the preview marks the passages that have postscripts, and the room left is counted" {
  tab = open_tab("/#write")
  type_a_letter(tab)
  expect tab.attribute(css(".passage:not(.bare)"), "data-passage") == "2"
  expect tab.texts(css(".caption small")) == ["476 left"]
  tab.paste("Letter", " Oh.".repeat(120))
  expect tab.texts(css(".caption small")) == ["4 too many"]
  expect tab.is_visible("The letter is 4 characters too long.")
}

test "the offer is still there after trying the puzzle, and the draft after a reload" {
  tab = open_tab("/#write")
  type_a_letter(tab)
  search(tab)
  tab.click("Try it yourself")
  expect tally(tab) == "0 of 2 in place"
  tab.back()
  expect tab.is_visible("Copy link")
  tab.reload()
  expect tab.value("PPS") == "Well, partly."
}

test "a letter of one's own isn't thrown away without asking" {
  tab = open_tab("/#write")
  tab.type("Greeting", "Dear Bo,")
  tab.click("Start a blank letter")
  tab.press("escape")
  expect tab.value("Greeting") == "Dear Bo,"
  tab.click("Start a blank letter")
  tab.click("Throw it away")
  expect tab.value("Greeting") == ""
}

test "a letter can be written and shared though the browser won't save it" {
  tab = open_tab("/#write")
  tab.set_storage_full(true)
  type_a_letter(tab)
  search(tab)
  tab.click("Try it yourself")
  tab.click(css("#slip-0"))
  expect tab.texts(css("h2")) == ["From Zoë"] and tab.count(css(".piece")) == 1
}
