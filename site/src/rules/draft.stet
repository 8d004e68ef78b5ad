// A letter that's still being typed, and what has to be true before it can be put on paper.
import json { Json }
import unicode
import ./block { cell_size }
import ./hand
import ./letter { Letter, Postscript, Subject, label, sentences }
import ./sheet { Paper, Sheet, write_out }

// The widest that a word may be, in cells. That's about 30 small letters.
const widest_word = 12
const most_paragraphs = 12

// What an afterthought is about. This has to outlast edits, so a sentence is remembered by its
// words as well as its place, and another afterthought by its id.
pub type Topic = unchosen | greeting | sentence(Int, Text) | sign_off | afterthought(Int)
pub Topic is Json

pub data Afterthought { key id: Int, text: Text = "", topic: Topic = :unchosen }
pub Afterthought is Json

pub data Draft {
  greeting: Text = "",
  body: Text = "",
  closing: Text = "",
  name: Text = "",
  afterthoughts: List<Afterthought> = [Afterthought { id: 0 }],
} where afterthoughts.size <= letter.most_postscripts

pub Draft is Json

pub fn Draft.passages(self) -> List<Text> { letter.passages(@greeting, @body, @closing, @name) }

pub fn Draft.can_add(self) -> Bool { @afterthoughts.size < letter.most_postscripts }

pub fn Draft.add(edit self) {
  if not @can_add() { return }
  @afterthoughts.push(Afterthought { id: (@afterthoughts.map(it => it.id).max() else -1) + 1 })
}

pub fn Draft.remove(edit self, id: Int) {
  @afterthoughts.retain(it => it.id != id)
  for edit other in @afterthoughts {
    if other.topic == :afterthought(id) { other.topic = :unchosen }
  }
}

// Everything that an afterthought could be about, and how to name each.
pub fn Draft.choices(self, index: Int) -> List<(Subject, Text)> {
  var found = List<(Subject, Text)>()
  for number, text in @passages() {
    if not text.is_empty() { found.push((:passage(number), text)) }
  }

  for earlier in 0..index { found.push((:postscript(earlier), "The {label(earlier)}")) }

  found
}

pub fn Draft.topic_for(self, subject: Subject) -> Topic {
  passages = @passages()
  match subject {
    :passage(0) => :greeting
    :passage(number) if number == passages.size - 1 => :sign_off
    :passage(number) => :sentence(number, passages[number])
    :postscript(index) => :afterthought(@afterthoughts[index].id)
  }
}

// What an afterthought is about in the letter as it now reads, or none if that has gone.
pub fn Draft.subject_of(self, index: Int) -> Subject? {
  passages = @passages()
  number = match @afterthoughts[index].topic {
    :unchosen => return none
    :afterthought(id) =>
      return :postscript(try @afterthoughts[..index].find_where(it => it.id == id))
    :greeting => 0
    :sign_off => passages.size - 1
    :sentence(place, text) => try find_sentence(passages, place, text)
  }

  if passages[number].is_empty() { none } else { :passage(number) }
}

// The sentence that's most like this one, and still has at least half of its words. Among equals,
// it's the nearest to where it was.
fn find_sentence(passages: [Text], place: Int, text: Str) -> Int? {
  wanted = plain_words(text)
  var matches = List<(Int, Bool, Int, Int)>()
  for number in 1..passages.size - 1 {
    words = plain_words(passages[number])
    missing = wanted.count(word => not words.has(word))
    distance = if number < place { place - number } else { number - max(place, 0) }
    if missing * 2 <= wanted.size { matches.push((missing, words != wanted, distance, number)) }
  }

  (try matches.min()).3
}

fn plain_words(text: Str) -> List<Text> {
  unicode.words(text)
    .map(word => unicode.lower(unicode.trim_where(word, unicode.is_punctuation_or_symbol)))
}

// Something for the writer to put right.
pub data Problem { message: Text }

// Whether the letter says just what was typed, with each postscript about what was chosen for it.
pub spec fn Draft.is_written_in(self, written: Letter) -> Bool {
  has_same_postscripts = written.postscripts.size == @afterthoughts.size
    and every i, postscript in written.postscripts {
      postscript.text == @afterthoughts[i].text and @subject_of(i) == postscript.subject
    }

  has_same_postscripts
    and written.greeting == @greeting
    and written.body == @body
    and written.closing == @closing
    and written.name == @name
}

pub fn Draft.finished(self) -> Letter fails Problem {
  claim if succeeds { @is_written_in(result) }

  bare = @without_postscripts()
  if sentences(@body).is_empty() { fail Problem { message: "Write the letter first." } }
  if @afterthoughts.is_empty() { fail Problem { message: "Add at least one postscript." } }

  var postscripts = List<Postscript>()
  for index, afterthought in @afterthoughts {
    name = "The {label(index)}"
    if unicode.trim(afterthought.text).is_empty() {
      fail Problem { message: "{name} is blank. Write it, or remove it." }
    }

    check_text(name, afterthought.text, letter.longest_postscript)
    subject = @subject_of(index)
      else fail Problem { message: "Choose what the {label(index)} is about." }
    postscripts.push(Postscript { text: afterthought.text, subject })
  }

  Letter { ..bare, postscripts }
}

fn Draft.without_postscripts(self) -> Letter fails Problem {
  check_text("The greeting", @greeting, letter.longest_phrase)
  check_text("The letter", @body, letter.longest_body)
  check_text("The closing", @closing, letter.longest_phrase)
  check_text("Your name", @name, letter.longest_name)
  if sentences(@body).count(it => it.starts_paragraph) > most_paragraphs {
    fail Problem { message: "A sheet has room for {most_paragraphs} paragraphs at most." }
  }

  Letter { greeting: @greeting, body: @body, closing: @closing, name: @name, postscripts: [] }
}

// The right margin is as wide as the stamp, so that no line can run into it.
const proof_paper = Paper { line_width: 16, top: 2, right: 3, bottom: 2, left: 2 }

// The letter on plain paper, to look at while it's typed. Its pieces only serve to mark passages.
pub fn Draft.proof_sheet(self) -> Sheet fails Problem {
  bare = @without_postscripts()
  var postscripts = List<Postscript>()
  for index in 0..@afterthoughts.size {
    if @subject_of(index) is some(:passage(number)) {
      postscripts.push(Postscript { text: "", subject: :passage(number) })
    }
  }

  write_out(Letter { ..bare, postscripts }, proof_paper)
    else fail Problem { message: "Part of this letter is too long for the paper." }
}

fn check_text(name: Str, text: Str, longest: Int) fails Problem {
  excess = text.char_count() - longest
  if excess > 0 {
    fail Problem { message: "{name} is {excess.with_noun("character", "characters")} too long." }
  }

  // A number or a dash runs the same way as the words on either side of it.
  words = hand.words(text)
  directed = words.filter(word => is_right_to_left(word.text) or has_a_letter(word.text))
  for i in 1..directed.size {
    if is_right_to_left(directed[i - 1].text) and is_right_to_left(directed[i].text) {
      fail Problem {
        message: "{name} would come out backward. This pen only writes from left to right.",
      }
    }
  }

  if words.first_where(word => word.width > widest_word * cell_size) is some(word) {
    fail Problem {
      message: "“{word.text}” is too long to fit, and a word is never split or shrunk.",
    }
  }
}

fn has_a_letter(word: Str) -> Bool {
  not unicode.split_prefix_where(word, c => not unicode.is_letter(c)).1.is_empty()
}

fn is_right_to_left(word: Str) -> Bool {
  for character in word.chars {
    if unicode.script(character) is :hebrew | :arabic | :syriac | :thaana | :nko { return true }
  }

  false
}

// What the form starts with, to show how it works.
pub const example = Draft {
  greeting: "Dear Sam,",
  body: "Thank you for lending me your bicycle. It goes very well downhill.\nI will bring it back on Sunday.",
  closing: "Your friend,",
  name: "Alex",
  afterthoughts: [
    Afterthought {
      id: 0,
      text: "I hope you did not need both of the pedals.",
      topic: :sentence(1, "Thank you for lending me your bicycle."),
    },
    Afterthought {
      id: 1,
      text: "You might have told me about the brakes.",
      topic: :sentence(2, "It goes very well downhill."),
    },
    Afterthought {
      id: 2,
      text: "The rest of it will follow by Tuesday.",
      topic: :sentence(3, "I will bring it back on Sunday."),
    },
  ],
}
