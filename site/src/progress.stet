// Which of the page's own letters have been posted. It's kept in the browser.
import json { Json }
import storage
import ./rules/postbag { episodes }

data Progress { posted: List<Int> = [] }
Progress is Json

live saved = storage.slot("progress", Progress {})

// Letters are numbered from 1, as they are on the page.
pub fn is_posted(number: Int) -> Bool { @saved.value.posted.has(number) }

pub fn mark_posted(number: Int) {
  if not is_posted(number) { @saved.change(it => it.posted.push(number)) }
}

pub fn first_unposted() -> Int {
  for number in 1..=episodes.size {
    if not is_posted(number) { return number }
  }

  1
}
