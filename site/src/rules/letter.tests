fn split(body: Str) -> List<Text> { sentences(body).map(it => it.text) }

expect split("All is well. Is it? Yes!") == ["All is well.", "Is it?", "Yes!"]

expect split("Mr. J. Finch called. So did I. He left")
  == ["Mr. J. Finch called.", "So did I.", "He left"]

expect split("He said \"no.\" (Twice.) Well... nearly… Bye")
  == ["He said \"no.\"", "(Twice.)", "Well... nearly…", "Bye"]

expect split(" \n\n ").is_empty()

test "a short form in the middle of a sentence doesn't end it" {
  expect split("Come at 7 p.m. on Friday. Bring cake.")
    == ["Come at 7 p.m. on Friday.", "Bring cake."]
  expect split("Bring something sweet, e.g. a cake. It costs £40, i.e. half what we feared!")
    == ["Bring something sweet, e.g. a cake.", "It costs £40, i.e. half what we feared!"]
  expect split("Pack socks, boots, etc. and a hat. The U.S. is big.")
    == ["Pack socks, boots, etc. and a hat.", "The U.S. is big."]
  expect split("We ate early (at 5p.m.) and went to bed.")
    == ["We ate early (at 5p.m.) and went to bed."]
}

test "a short form ends a sentence before a capital, or at the end of its line" {
  expect split("We left at 6 a.m. The train was late.")
    == ["We left at 6 a.m.", "The train was late."]
  expect split(`We left at 6 a.m. "Never again," said Jo.`)
    == ["We left at 6 a.m.", `"Never again," said Jo.`]
  expect split("Come at 7 p.m.\nbring cake") == ["Come at 7 p.m.", "bring cake"]
}

test "any other full stop ends a sentence without a capital after it" {
  expect split("hi mum. i miss you. see you soon.") == ["hi mum.", "i miss you.", "see you soon."]
}

test "the rule's known limit is that these are cut too" {
  expect split("Come at 7 p.m. Friday") == ["Come at 7 p.m.", "Friday"]
  expect split("Come to no. 28") == ["Come to no.", "28"]
}

test "each line starts a paragraph, and ends a sentence" {
  expect sentences("One. Two\r\n\nThree.").map(it => (it.text, it.starts_paragraph))
    == [("One.", true), ("Two", false), ("Three.", true)]
}

test "the sentences hold every word of the body, in order" (body: Text) {
  expect split(body).join(" ") == unicode.words(body).join(" ")
}

fn about(subjects: [Subject]) -> Letter {
  postscripts = subjects.map(subject => Postscript { text: "Or  not.", subject })
  Letter { greeting: "", body: "One. Two.", closing: "", name: "", postscripts }
}

test "a postscript comments on a passage that has words, or on an earlier postscript" {
  expect about([:passage(2), :postscript(0)]).has_every_subject()
  expect not about([:passage(each(-1, 0, 3, 4))]).has_every_subject()
  expect not about([:passage(1), :postscript(each(-1, 1, 2))]).has_every_subject()
}

test "the passages are the greeting, the sentences and the sign-off" {
  expect passages("Dear  Al,", "One. Two.", "Love,", "Jo")
    == ["Dear Al,", "One.", "Two.", "Love, Jo"]
}

test "a postscript's words are its label and then its text" {
  words = about([:passage(1), :passage(1)]).postscript_words(1)
  expect words.map(it => it.text) == ["PPS", "Or", "not."]
}
