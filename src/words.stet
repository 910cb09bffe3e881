// What counts as a word, and how a list of words is written down.
import ./word_format

pub type Word = Text where not it.is_empty() and it.bytes.all(letter => letter is 'a'..='z')

pub type WordList = Set<Word>

// `skipped_lines` numbers the lines, from 1, that hold something that isn't a word.
pub data Parsed { words: List<Word> = [], skipped_lines: List<Int> = [] }

pub spec fn spellings(list: [Word]) -> List<List<u8>> { list.map(word => word.bytes) }

// Reads words that are separated by spaces or line breaks, in either case. A # begins a comment.
pub fn parse(text: Str) -> Parsed {
  claim spellings(result.words) == word_format.in_text(text)

  var parsed = Parsed {}
  lines = lines_of(text)
  for index, line in lines {
    invariant spellings(parsed.words) == lines[..index].flat_map(done => word_format.on_line(done))

    (entries, _) = line.cut('#')
    var has_skipped = false
    for entry in entries.words() {
      invariant spellings(parsed.words) + word_format.among(_rest.remaining())
        == lines[..index].flat_map(done => word_format.on_line(done)) + word_format.on_line(line)

      if Word.of(entry.lower_ascii()) is some(word) {
        parsed.words.push(word)
      } else {
        has_skipped = true
      }
    }

    if has_skipped { parsed.skipped_lines.push(index + 1) }
  }

  parsed
}

// A line ends at LF, CR LF or a lone CR, of which `lines` only knows the first two.
fn lines_of(text: Str) -> List<Str> {
  claim result.flat_map(line => word_format.on_line(line)) == word_format.in_text(text)

  proof word_format.lines_hold_the_words(text.trim_prefix("\u{feff}"))
  parts = text.trim_prefix("\u{feff}").lines()
  var lines = List<Str>()
  for index, part in parts {
    invariant lines.flat_map(line => word_format.on_line(line))
      == parts[..index].flat_map(done => word_format.between_returns(done))

    lines.append(part.split('\r').list())
  }

  lines
}

const entry_ends = ascii_set_where(byte => byte.is_space() or byte == '#')

// Takes out the letters of each entry that's read as this word, and keeps every other byte. It
// works on bytes, since making a text of them would change any that aren't UTF-8.
pub fn without(contents: [u8], word: Word) -> List<u8> {
  claim word_format.in_file(result) == word_format.all_but(word_format.in_file(contents), word)
  claim word_format.is_refused(contents) or not word_format.is_refused(result)

  proof word_format.loses_just_the_word(contents, word)
  var rest = after_mark(after_mark(contents))  // as many as `lines_of` drops
  var kept = copy contents[..contents.size - rest.size], is_comment = false
  loop {
    invariant kept + word_format.stripped(rest, word, is_comment)
      == word_format.stripped_file(contents, word)

    entry = rest[..rest.find_in_or_end(entry_ends)]
    if is_comment or not entry.equals_no_case_ascii(word) { kept.extend(entry) }

    ending = rest.get(entry.size) else return kept
    kept.push(ending)
    is_comment = ending == '#' or (is_comment and ending is not '\n' | '\r')
    rest = rest[entry.size + 1..]
  }
}

fn after_mark(contents: [u8]) -> [u8] { contents.strip_prefix("\u{feff}") else contents }
