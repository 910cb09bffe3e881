// What counts as a word, and how a list of words is written down.

pub type Word = Text where not it.is_empty() and it.bytes.all(letter => letter is 'a'..='z')

pub type WordList = Set<Word>

// `skipped_lines` numbers the lines, from 1, that hold something that isn't a word.
pub data Parsed { words: List<Word> = [], skipped_lines: List<Int> = [] }

// Reads words that are separated by spaces or line breaks, in either case. A # begins a comment.
pub fn parse(text: Str) -> Parsed {
  var parsed = Parsed {}
  for index, line in text.trim_prefix("\u{feff}").lines() {
    (entries, _) = line.cut('#')
    var has_skipped = false
    for entry in entries.words() {
      if Word.of(entry.lower_ascii()) is some(word) {
        parsed.words.push(word)
      } else {
        has_skipped = true
      }
    }

    if has_skipped { parsed.skipped_lines.push(index + 1) }
  }

  parsed
}
