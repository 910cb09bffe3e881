// What counts as a word, and how a list of words is written down.
import ./word_format

pub type Word = Text where not it.is_empty() and it.bytes.all(letter => letter is 'a'..='z')

pub type WordList = Set<Word>

// `skipped_lines` numbers the lines, from 1, that hold something that isn't a word.
pub data Parsed { words: List<Word> = [], skipped_lines: List<Int> = [] }

pub spec fn spellings(list: [Word]) -> List<List<u8>> { list.map(word => word.bytes) }

// Reads words that are separated by spaces or line breaks, in either case. A # begins a comment.
pub fn parse(text: Str) -> Parsed {
  claim spellings(result.words) == word_format.in_text(text)

  var parsed = Parsed {}
  lines = text.trim_prefix("\u{feff}").lines()
  proof word_format.lines_hold_the_words(text.trim_prefix("\u{feff}"))
  for index, line in lines {
    invariant spellings(parsed.words) == lines[..index].flat_map(done => word_format.on_line(done))

    (entries, _) = line.cut('#')
    var has_skipped = false
    for entry in entries.words() {
      invariant spellings(parsed.words) + word_format.among(_rest.remaining())
        == lines[..index].flat_map(done => word_format.on_line(done)) + word_format.on_line(line)

      if Word.of(entry.lower_ascii()) is some(word) {
        parsed.words.push(word)
      } else {
        has_skipped = true
      }
    }

    if has_skipped { parsed.skipped_lines.push(index + 1) }
  }

  parsed
}
