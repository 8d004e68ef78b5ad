import ./postbag { episodes }
import ./puzzle { small_puzzle }
import ./sheet { small_letter }
import ./stationer { hunt_to_the_end }

test "a sealed puzzle opens as the same puzzle" {
  puzzle = episodes[each(0..episodes.size)].puzzle()
  expect unseal(seal(puzzle)) == puzzle
}

test "any script survives the post" {
  letter = Letter { ..small_letter(), body: "Коза 🐐 ate \"my\" chapeau? Déjà vu ~~~ >>>." }
  puzzle = hunt_to_the_end(letter, :roomy) else panic("there's paper for it")
  expect unseal(seal(puzzle)) == puzzle
}

test "a link that's been cut short doesn't open" {
  sealed = seal(small_puzzle())
  for size in 0..sealed.size { expect unseal(sealed.first_bytes(size)) is none }
}

// A link to the small puzzle, with one piece of its JSON replaced.
pub fn forged(from: Str, to: Str) -> Text {
  puzzle = small_puzzle()
  text =
    json.encode(Envelope { letter: puzzle.letter, paper: puzzle.paper, solution: puzzle.solution })
  if not text.contains(from) { panic("{from} isn't in {text}") }
  prefix + codec.base64_url(text.replace(from, to))
}

test "a forged link opens only if its layout still fits" {
  expect unseal(forged("my hat", "my hut")) is not none
  expect unseal(forged("my hat", "my very best hat")) is none
  expect unseal(forged(`"x":9`, each(`"x":8`, `"x":9007199254740991`))) is none
  expect unseal(forged(`"width":6`, `"width":-6`)) is none
  expect unseal(forged(`"top":1`, `"top":100000000`)) is none
  expect unseal(forged(`"postscript":0`, each(`"postscript":1`, `"passage":99`))) is none
  expect unseal(forged("Come soon.", "Come soon. ".repeat(100))) is none
}
