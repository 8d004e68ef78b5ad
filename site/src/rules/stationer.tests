import ./letter { Postscript, Subject }
import ./sheet { small_letter }

pub fn hunt_to_the_end(letter: Letter, squeeze: Squeeze, seed: Int = 1) -> Puzzle? {
  var hunt = Hunt(letter, squeeze, seed)
  while not hunt.is_over() { hunt.step() }

  hunt.best()
}

fn chatty_letter(count: Int) -> Letter {
  postscripts = List.filled_by(count, i => {
    Postscript { text: "I forgot to say that the bus leaves at ten.", subject: :passage(1 + i % 3) }
  })

  Letter { ..small_letter(), postscripts }
}

fn room_on(letter: Letter, squeeze: Squeeze) -> Int {
  (hunt_to_the_end(letter, squeeze) else panic("there's paper for it")).sheet.free_count()
}

test "a tighter squeeze gets less paper" {
  letter = chatty_letter(4)
  expect room_on(letter, :roomy) > room_on(letter, :snug) > room_on(letter, :fiendish)
}

test "the puzzle is the letter that was asked for" (seed: u8) {
  expect hunt_to_the_end(small_letter(), :snug, seed)?.letter == small_letter()
}

test "the longest letter that can be typed finds paper" {
  set_time_limit(120s)
  line = "We have had a very quiet week and nothing is new. "
  postscripts = List.filled_by(8, i => {
    Postscript { text: line.repeat(3).first_bytes(120), subject: :passage(1 + i) }
  })

  letter = Letter { ..small_letter(), body: line.repeat(10), postscripts }
  expect hunt_to_the_end(letter, :roomy) is not none
}

test "it gives up when too many postscripts crowd round one word" {
  set_time_limit(120s)
  postscripts = List.filled(8, Postscript { text: "No.", subject: Subject.passage(1) })
  expect hunt_to_the_end(Letter { ..small_letter(), body: "I.", postscripts }, :snug) is none
}

test "it gives up on a word that's wider than any paper" {
  expect hunt_to_the_end(Letter { ..small_letter(), body: "m".repeat(60) }, :snug) is none
}
