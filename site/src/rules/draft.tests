fn subjects(draft: Draft) -> List<Subject?> {
  List.filled_by(draft.afterthoughts.size, index => draft.subject_of(index))
}

fn problem(draft: Draft) -> Text {
  _ = draft.finished() catch e { return e.message }
  "none"
}

test "the example is a finished letter" {
  expect example.finished().postscripts.map(it => it.subject)
    == [:passage(1), :passage(2), :passage(3)]
}

test "a postscript follows its sentence when others are added or it's reworded" {
  body = "News! Thanks for lending me your old bicycle. I will bring it back on Sunday. It goes very well"
  expect subjects(Draft { ..example, body }) == [:passage(2), :passage(4), :passage(3)]
}

test "a saved postscript about part of a sentence is about all of it" {
  draft = Draft {
    body: "Come at 7 p.m. on Friday. Bring cake.",
    afterthoughts: [
      Afterthought { id: 0, topic: :sentence(1, "Come at 7 p.m.") },
      Afterthought { id: 1, topic: :sentence(2, "on Friday.") },
      Afterthought { id: 2, topic: :sentence(3, "Bring cake.") },
    ],
  }

  expect subjects(draft) == [:passage(1), :passage(1), :passage(2)]
}

test "a postscript whose sentence is deleted doesn't slide onto another" {
  draft = Draft {
    ..example,
    body: "Thank you for lending me your bicycle. I will bring it back on Sunday.",
  }

  expect subjects(draft) == [:passage(1), none, :passage(2)]
  expect problem(draft) == "Choose what the PPS is about."
}

test "every choice is kept as it was chosen, even among sentences that are alike" {
  var draft = Draft { ..example, body: "No. No! No. No, thank you. ..." }
  for (subject, _) in draft.choices(2) {
    draft.afterthoughts[2].topic = draft.topic_for(subject)
    expect draft.subject_of(2) == subject
  }

  expect draft.choices(2).size == 9
}

test "removing a postscript leaves the others with their own subjects" {
  var draft = copy example
  draft.afterthoughts[2].topic = draft.topic_for(:postscript(1))
  draft.remove(0)
  expect subjects(draft) == [:passage(2), :postscript(0)]
  draft.remove(1)
  expect subjects(draft) == [none]
}

test "there's room for eight postscripts" {
  var draft = Draft {}
  for _ in 0..10 { draft.add() }

  expect draft.afterthoughts.map(it => it.id) == [0, 1, 2, 3, 4, 5, 6, 7] and not draft.can_add()
}

test "each problem is named" {
  expect problem(Draft {}) == "Write the letter first."
  expect problem(Draft { body: "Hello." }) == "The PS is blank. Write it, or remove it."
  expect problem(Draft { ..example, afterthoughts: [] }) == "Add at least one postscript."
  expect problem(Draft { ..example, body: "a ".repeat(251) })
    == "The letter is 2 characters too long."
  expect problem(Draft { body: "a\n".repeat(13) }) == "A sheet has room for 12 paragraphs at most."
  expect problem(Draft { ..example, name: "Wolfgang Amadeus Moz" }) == "none"
  expect problem(Draft { ..example, name: "Wolfgang Amadeus Moza" })
    == "Your name is 1 character too long."
  expect problem(Draft { ..example, greeting: "m".repeat(21) }).ends_with("never split or shrunk.")
}

test "words that would be read in the wrong order are refused" {
  expect problem(Draft { ..example, greeting: "שלום Sam," }) == "none"
  expect problem(Draft { ..example, greeting: "שלום לך" })
    .starts_with("The greeting would come out backward.")
}

test "a number or a dash between them doesn't put such words in order" {
  expect problem(Draft { ..example, greeting: each("שלום - לך", "יש 2 עזים", "مرحبا ، صديقي") })
    .starts_with("The greeting would come out backward.")
  expect problem(Draft { ..example, greeting: "שלום 2 and سلام" }) == "none"
}

test "a first line that runs right across is previewed, clear of the stamp" {
  body = "Thank you so much for lending me your bicycle on Sunday. It goes very well downhill."
  expect Draft { body }.proof_sheet().words().size == 16
  expect Draft { greeting: "m m m m m m m m m m m m m m m m m m m m" }.proof_sheet().words().size
    == 20
}

test "any draft is either a letter with all its subjects, or has a problem" (draft: Draft) {
  finished = draft.finished() catch _ { return }
  expect finished.has_every_subject()
}

test "any body leaves the example with a problem or with all its words" (extra: Text) {
  finished = Draft { ..example, body: extra + "\n" + example.body }.finished() catch _ { return }
  expect finished.has_every_subject()
  expect finished.postscripts.map(it => it.text) == example.afterthoughts.map(it => it.text)
}
