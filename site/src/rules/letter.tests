fn split(body: Str) -> List<Text> { sentences(body).map(it => it.text) }

expect split("All is well. Is it? Yes!") == ["All is well.", "Is it?", "Yes!"]

expect split("Mr. J. Finch called. So did I. He left")
  == ["Mr. J. Finch called.", "So did I.", "He left"]

expect split("He said \"no.\" (Twice.) Well... nearly… Bye")
  == ["He said \"no.\"", "(Twice.)", "Well... nearly…", "Bye"]

expect split(" \n\n ").is_empty()

test "each line starts a paragraph, and ends a sentence" {
  expect sentences("One. Two\r\n\nThree.").map(it => (it.text, it.starts_paragraph))
    == [("One.", true), ("Two", false), ("Three.", true)]
}

test "the sentences hold every word of the body, in order" (body: Text) {
  expect split(body).join(" ") == unicode.words(body).join(" ")
}

fn about(subjects: [Subject]) -> Letter {
  postscripts = subjects.map(subject => Postscript { text: "Or  not.", subject })
  Letter { greeting: "", body: "One. Two.", closing: "", name: "", postscripts }
}

test "a postscript comments on a sentence that exists, or on an earlier postscript" {
  expect about([:sentence(1), :postscript(0)]).has_every_subject()
  expect not about([:sentence(each(-1, 2))]).has_every_subject()
  expect not about([:sentence(0), :postscript(each(-1, 1, 2))]).has_every_subject()
}

test "a postscript's words are its label and then its text" {
  words = about([:sentence(0), :sentence(0)]).postscript_words(1)
  expect words.map(it => it.text) == ["PPS", "Or", "not."]
}
