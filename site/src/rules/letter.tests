fn split(body: Str) -> List<Text> { sentences(body).map(it => it.text) }

expect split("All is well. Is it? Yes!") == ["All is well.", "Is it?", "Yes!"]

expect split("Mr. J. Finch called. So did I. He left")
  == ["Mr. J. Finch called.", "So did I.", "He left"]

expect split("He said \"no.\" (Twice.) Well... nearly… Bye")
  == ["He said \"no.\"", "(Twice.)", "Well... nearly…", "Bye"]

expect split(" \n\n ").is_empty()

test "a short form in the middle of a sentence doesn't end it" {
  expect split("Come at 7 p.m. on Friday. Bring cake.")
    == ["Come at 7 p.m. on Friday.", "Bring cake."]
  expect split("Bring something sweet, e.g. a cake. It costs £40, i.e. half what we feared!")
    == ["Bring something sweet, e.g. a cake.", "It costs £40, i.e. half what we feared!"]
  expect split("Pack socks, boots, etc. and a hat. The U.S. is big.")
    == ["Pack socks, boots, etc. and a hat.", "The U.S. is big."]
  expect split("We ate early (at 5p.m.) and went to bed.")
    == ["We ate early (at 5p.m.) and went to bed."]
}

test "a short form ends a sentence before a capital, or at the end of its line" {
  expect split("We left at 6 a.m. The train was late.")
    == ["We left at 6 a.m.", "The train was late."]
  expect split(`We left at 6 a.m. "Never again," said Jo.`)
    == ["We left at 6 a.m.", `"Never again," said Jo.`]
  expect split("Come at 7 p.m.\nbring cake") == ["Come at 7 p.m.", "bring cake"]
}

test "any other full stop ends a sentence without a capital after it" {
  expect split("hi mum. i miss you. see you soon.") == ["hi mum.", "i miss you.", "see you soon."]
}

test "the rule's known limit is that these are cut too" {
  expect split("Come at 7 p.m. Friday") == ["Come at 7 p.m.", "Friday"]
  expect split("Come to no. 28") == ["Come to no.", "28"]
}

test "each line starts a paragraph, and ends a sentence" {
  expect sentences("One. Two\r\n\nThree.").map(it => (it.text, it.starts_paragraph))
    == [("One.", true), ("Two", false), ("Three.", true)]
}

test "the sentences hold every word of the body, in order" (body: Text) {
  expect split(body).join(" ") == unicode.words(body).join(" ")
}

// Random text hardly ever has a short form, so these words are built from parts. What each does to
// a sentence is then known from how it was built, without reading its text.
table Marks   | opening: Str | closing: Str {
  bare        | ""           | ""
  round       | "("          | ")"
  only_opened | "("          | ""
  only_closed | ""           | ")"
  straight    | `"`          | `"`
  single      | "'"          | "'"
  curly       | "“"          | "”"
  nested      | "(‘"         | "’)"
  square      | "["          | "]"
  braces      | "\{"         | "}"
  angled      | "<"          | ">"
  french      | "«"          | "»"
  german      | "„"          | "“"
  danish      | "»"          | "«"
}

table Number | digits: Str {
  no_number  | ""
  hour       | "7"
  with_colon | "10:30"
  with_stop  | "7.30"
  span       | "7–8"
  price      | "£40"
}

type Place = Int where 0 <= it < 26
data Initial { place: Place, is_capital: Bool }
type MoreInitials = List<Initial> where it.size <= 2
type Spelling = etc | etc_capitalized | initials(Initial, Initial, MoreInitials)

type Ending = not_at_all | always | before_capital | before_bare_capital

table Other             | spelled: Str | is_capital: Bool | ending: Ending {
  small                 | "on"         | false            | :not_at_all
  capital               | "Friday"     | true             | :not_at_all
  accented_small        | "à"          | false            | :not_at_all
  accented_capital      | "Émile"      | true             | :not_at_all
  figure                | "28"         | false            | :not_at_all
  sum_of_money          | "£40"        | false            | :not_at_all
  dash                  | "—"          | false            | :not_at_all
  title                 | "Mr."        | true             | :not_at_all
  initial               | "J."         | true             | :not_at_all
  no_last_stop          | "p.m"        | false            | :not_at_all
  with_comma            | "e.g.,"      | false            | :not_at_all
  in_square_brackets    | "sic.]"      | false            | :not_at_all
  full_stop             | "mum."       | false            | :always
  one_letter            | "a."         | false            | :always
  flat_number           | "7b."        | false            | :always
  version               | "1.2."       | false            | :always
  long_part             | "Ph.D."      | true             | :always
  long_last_part        | "a.bc."      | false            | :always
  not_english           | "é.g."       | false            | :always
  ends_like_etc         | "fetc."      | false            | :always
  letters_before_number | "v2a.b."     | false            | :always
  question              | "p.m.?"      | false            | :always
  stop_after_bracket    | "etc.)."     | false            | :always
  trailing_off          | "etc..."     | false            | :before_bare_capital
}

type Token = short_form(Marks, Number, Spelling) | other(Other) | opened(Marks, Bool)

// `is_capital` is about the first character after the opening marks.
data Built { opening: Text = "", rest: Text, is_capital: Bool, ending: Ending }

fn Initial.written(self) -> Text {
  letters = if @is_capital { "ABCDEFGHIJKLMNOPQRSTUVWXYZ" } else { "abcdefghijklmnopqrstuvwxyz" }
  "{Char(letters[@place])}."
}

fn build(token: Token) -> Built {
  match token {
    :short_form(marks, number, spelling) => {
      (letters, is_capital) = match spelling {
        :etc => (Text("etc."), false)
        :etc_capitalized => (Text("Etc."), true)
        :initials(first, second, more) => (
          first.written() + second.written() + more.map(it => it.written()).join(""),
          first.is_capital,
        )
      }

      Built {
        opening: marks.opening,
        rest: "{number.digits}{letters}{marks.closing}",
        is_capital: is_capital and number == :no_number,
        ending: :before_capital,
      }
    }
    :other(word) => Built { rest: word.spelled, is_capital: word.is_capital, ending: word.ending }
    :opened(marks, is_capital) => Built {
      opening: marks.opening,
      rest: if is_capital { "Never" } else { "never" },
      is_capital,
      ending: :not_at_all,
    }
  }
}

fn Built.written(self) -> Text { "{@opening}{@rest}" }

fn Built.ends_before(self, next: Built) -> Bool {
  match @ending {
    :not_at_all => false
    :always => true
    :before_capital => next.is_capital
    :before_bare_capital => next.is_capital and next.opening.is_empty()
  }
}

test "a letter is cut just where its sentences end, and keeps every word" (
  lines: List<List<Token>>,
) {
  var body = "", expected = List<Text>()
  for line in lines {
    words = line.map(build)
    body.add(words.map(it => it.written()).join("  ") + "\n")
    for i, word in words {
      if i == 0 or words[i - 1].ends_before(word) {
        expected.push(word.written())
      } else {
        expected[expected.size - 1].add(" {word.written()}")
      }
    }
  }

  expect passages("Dear Al,", body, "Love,", "Jo") == ["Dear Al,"] + expected + ["Love, Jo"]
}

test "a sentence is never cut at a short form before a small letter or a digit" (
  marks: Marks,
  number: Number,
  spelling: Spelling,
) {
  word = build(:short_form(marks, number, spelling)).written()
  for first in "abcdefghijklmnopqrstuvwxyzéßжω0123456789٣".chars {
    expect split("Come {word} {first}OK.") == ["Come {word} {first}OK."]
  }
}

fn about(subjects: [Subject]) -> Letter {
  postscripts = subjects.map(subject => Postscript { text: "Or  not.", subject })
  Letter { greeting: "", body: "One. Two.", closing: "", name: "", postscripts }
}

test "a postscript comments on a passage that has words, or on an earlier postscript" {
  expect about([:passage(2), :postscript(0)]).has_every_subject()
  expect not about([:passage(each(-1, 0, 3, 4))]).has_every_subject()
  expect not about([:passage(1), :postscript(each(-1, 1, 2))]).has_every_subject()
}

test "the passages are the greeting, the sentences and the sign-off" {
  expect passages("Dear  Al,", "One. Two.", "Love,", "Jo")
    == ["Dear Al,", "One.", "Two.", "Love, Jo"]
}

test "a postscript's words are its label and then its text" {
  words = about([:passage(1), :passage(1)]).postscript_words(1)
  expect words.map(it => it.text) == ["PPS", "Or", "not."]
}

expect List.filled_by(most_postscripts, label).join(" ") == "PS PPS PPPS P⁴S P⁵S P⁶S P⁷S P⁸S"
