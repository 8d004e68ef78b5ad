import ./postbag { episodes }
import ./puzzle { small_puzzle }
import ./sheet { small_letter }
import ./stationer { hunt_to_the_end }

test "a sealed puzzle opens as the same puzzle" {
  puzzle = episodes[each(0..episodes.size)].puzzle()
  expect unseal(seal(puzzle)) == puzzle
}

// Written out, since a link that's sealed afresh would follow any change to the rules.
const sent_link = "letter-1-eyJsZXR0ZXIiOnsiZ3JlZXRpbmciOiJEZWFyIEJvLCIsImJvZHkiOiJXZSBsZWZ0IGF0IDYgYS5tLiBUaGUgdHJhaW4gd2FzIGxhdGUuIHNvIHdhcyBpLiIsImNsb3NpbmciOiIiLCJuYW1lIjoiSm8iLCJwb3N0c2NyaXB0cyI6W3sidGV4dCI6IlZlcnkuIiwic3ViamVjdCI6eyJwYXNzYWdlIjoyfX1dfSwicGFwZXIiOnsibGluZV93aWR0aCI6MTMsInRvcCI6MiwicmlnaHQiOjAsImJvdHRvbSI6MSwibGVmdCI6MSwiZ2FwIjowfSwic29sdXRpb24iOlt7IndpZHRoIjozLCJ0dXJuIjoidXByaWdodCIsInN0YXJ0Ijp7IngiOjUsInkiOjJ9fV19"

test "a link that's already been sent opens as the same puzzle" {
  puzzle = unseal(sent_link) else panic("it opens")
  expect puzzle.letter.passages()
    == ["Dear Bo,", "We left at 6 a.m.", "The train was late.", "so was i.", "Jo"]
  expect puzzle.sheet.passages.map(it => it.size) == [3, 6, 7, 3, 4]
  expect puzzle.sheet.pieces.map(it => it.subject) == [:passage(2)]
  expect seal(puzzle) == sent_link
}

test "any script survives the post" {
  letter = Letter { ..small_letter(), body: "Коза 🐐 ate \"my\" chapeau? Déjà vu ~~~ >>>." }
  puzzle = hunt_to_the_end(letter, :roomy) else panic("there's paper for it")
  expect unseal(seal(puzzle)) == puzzle
}

test "a link that's been cut short doesn't open" {
  sealed = seal(small_puzzle())
  for size in 0..sealed.size { expect unseal(sealed.first_bytes(size)) is none }
}

// A link to the small puzzle, with one piece of its JSON replaced.
pub fn forged(from: Str, to: Str) -> Text {
  puzzle = small_puzzle()
  text =
    json.encode(Envelope { letter: puzzle.letter, paper: puzzle.paper, solution: puzzle.solution })
  if not text.contains(from) { panic("{from} isn't in {text}") }
  prefix + codec.base64_url(text.replace(from, to))
}

test "a forged link opens only if its layout still fits" {
  expect unseal(forged("my hat", "my hut")) is not none
  expect unseal(forged("my hat", "my very best hat")) is none
  expect unseal(forged(`"x":9`, each(`"x":8`, `"x":9007199254740991`))) is none
  expect unseal(forged(`"width":6`, `"width":-6`)) is none
  expect unseal(forged(`"top":1`, `"top":100000000`)) is none
  expect unseal(forged(`"postscript":0`, each(`"postscript":1`, `"passage":99`))) is none
  expect unseal(forged("Come soon.", "Come soon. ".repeat(100))) is none
}
