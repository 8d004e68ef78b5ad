// What a letter says, before any of it is put on paper.
import json { Json }
import unicode
import ./block { Word }
import ./hand { are_words_of }
import ./spacing

// The most that a sheet can hold and still be read on a small screen. Lengths are in characters.
pub const most_postscripts = 8
pub const longest_body = 500
pub const longest_postscript = 120
pub const longest_phrase = 40
pub const longest_name = 20

// What a postscript comments on: a passage of the letter, or an earlier postscript. Both count
// from 0.
pub type Subject = passage(Int) | postscript(Int)
pub Subject is Json

pub data Postscript { text: Text, subject: Subject } where text.char_count() <= longest_postscript

pub Postscript is Json

// Each line of the body is a paragraph.
pub data Letter {
  greeting: Text,
  body: Text,
  closing: Text,
  name: Text,
  postscripts: List<Postscript>,
}
  where greeting.char_count() <= longest_phrase
    and body.char_count() <= longest_body
    and closing.char_count() <= longest_phrase
    and name.char_count() <= longest_name
    and postscripts.size <= most_postscripts

pub Letter is Json

// Written out in full, the later labels would be too long for any margin.
const labels: List<Text> = ["PS", "PPS", "PPPS", "P⁴S", "P⁵S", "P⁶S", "P⁷S", "P⁸S"]

pub fn label(index: Int) -> Text { labels[index] }

// The words that go on the paper for a postscript: its label, and then all of its text.
pub fn Letter.postscript_words(self, index: Int) -> List<Word> {
  claim result.size > 0 and result[0].text == label(index)
  claim are_words_of(result[1..], @postscripts[index].text)
  claim every word in result { word == hand.measure(word.text) }

  [hand.measure(label(index))] + hand.words(@postscripts[index].text)
}

pub data Sentence { text: Text, starts_paragraph: Bool }

pub fn sentences(body: Str) -> List<Sentence> {
  // Wherever the cuts fall, the sentences hold every word of the body, whole and in order.
  claim spaced(result.map(it => it.text)) == spaced_words(body.lines())

  var found = List<Sentence>()
  for line, paragraph in body.lines() {
    invariant spaced(found.map(it => it.text)) == spaced_words(body.lines()[..line])

    words = spacing.words(paragraph)
    var start = 0
    for i, word in words {
      invariant 0 <= start <= i and (i < words.size or start == i)
      invariant spaced(found.map(it => it.text))
        == spaced_words(body.lines()[..line]) + spaced(words[..start])

      if i + 1 < words.size and not is_break(word, words[i + 1]) { continue }
      proof joining_keeps_words(words[start..i + 1])
      prove words[..i + 1] == words[..start] + words[start..i + 1]
      prove spaced(words[..i + 1]) == spaced(words[..start]) + spaced(words[start..i + 1])
      found.push(Sentence { text: words[start..i + 1].join(" "), starts_paragraph: start == 0 })
      start = i + 1
    }
  }

  found
}

// The parts in order, with a space after each.
spec fn spaced(parts: [[u8]]) -> [u8] { parts.flat_map(part => part + " ") }

spec fn spaced_words(lines: [Str]) -> [u8] { lines.flat_map(line => spaced(spacing.words(line))) }

proof fn joining_keeps_words(words: [[u8]]) {
  require words.size > 0
  claim words.join(" ") + " " == spaced(words)

  if words.size > 1 { joining_keeps_words(words[..words.size - 1]) }
}

const titles: List<Text> = ["Mr.", "Mrs.", "Ms.", "Dr.", "St.", "Prof.", "Rev."]

// Whether a sentence ends between these two words.
fn is_break(word: Str, next: Str) -> Bool {
  if is_short_form(word) { return starts_with_capital(unenclosed(next)) }

  (bare, _) = unicode.split_suffix_where(word, c => c is '"' | '\'' | ')' | '”' | '’')
  is_initial = word.size == 2 and word[0] is 'A'..='Z' and word != "I." and word.ends_with(".")
  if is_initial or titles.has(word) { return false }
  if bare.ends_with("…") or bare.ends_with("...") { return starts_with_capital(next) }
  [".", "!", "?", "。", "！", "？"].any(mark => bare.ends_with(mark))
}

// Whether the word is "etc." or the like of "p.m." and "U.S.", perhaps dressed as in "(7:30p.m.)".
fn is_short_form(word: Str) -> Bool {
  (front, rest) = unicode.split_prefix_where(word, c => not unicode.is_letter(c))
  if unenclosed(front).bytes.last() is some(last) and not last.is_digit() { return false }

  form = unenclosed(rest).lower_ascii()
  form == "etc." or (form.size >= 4 and form.bytes.chunks(2).all(it => it is ['a'..='z', '.']))
}

// The word without any brackets or quotation marks round it. Languages differ on which way round
// those go, so either end may have any of them.
fn unenclosed(word: Str) -> Str {
  unicode.trim_where(word, c => {
    c is '"' | '\'' | '<' | '>'
      or unicode.category(c) is :open_punctuation | :close_punctuation | :initial_punctuation
        | :final_punctuation
  })
}

fn starts_with_capital(word: Str) -> Bool {
  not unicode.split_prefix_where(word, unicode.is_upper).0.is_empty()
}

// The parts of a letter that a postscript can comment on: the greeting, each sentence of the body,
// and the closing with the name. The first and the last may be blank.
pub fn passages(greeting: Str, body: Str, closing: Str, name: Str) -> List<Text> {
  var found: List<Text> = [spacing.words(greeting).join(" ")]
  found.append(sentences(body).map(it => it.text))
  found.push(spacing.words("{closing} {name}").join(" "))
  found
}

pub fn Letter.passages(self) -> List<Text> { passages(@greeting, @body, @closing, @name) }

// Whether every postscript comments on something that's there.
pub fn Letter.has_every_subject(self) -> Bool {
  texts = @passages()
  for index, postscript in @postscripts {
    is_there = match postscript.subject {
      :passage(number) => texts.get(number) is some(text) and not text.is_empty()
      :postscript(number) => 0 <= number < index
    }

    if not is_there { return false }
  }

  true
}
