// Which words a word file holds, as README.md describes it, and why adding a line leaves them
// alone. It's only for claims, and shares nothing with the code that reads or writes the file.
part proofs/removal

// Such a file isn't a word file at all, and mustn't be read as one or added to.
pub spec fn is_refused(contents: [u8]) -> Bool {
  (contents.size >= 2 and (contents[0], contents[1]) is (0xff, 0xfe) | (0xfe, 0xff))
    or any byte in contents { byte == 0 }
}

pub spec fn in_file(contents: [u8]) -> List<List<u8>> { in_text(contents.utf8_lossy()) }

// A file that has been through two editors can begin with two byte-order marks.
pub spec fn in_text(text: [u8]) -> List<List<u8>> { on_lines(unmarked(unmarked(text))) }

spec fn unmarked(text: [u8]) -> [u8] {
  if text.starts_with("\u{feff}") { text[3..] } else { text }
}

// A line ends at LF or CR. That puts an empty line inside a CR LF, but it holds no word.
spec fn on_lines(text: [u8]) -> List<List<u8>> { text.parts('\n').flat_map(between_returns) }

pub spec fn between_returns(text: [u8]) -> List<List<u8>> { text.parts('\r').flat_map(on_line) }

pub spec fn on_line(line: [u8]) -> List<List<u8>> { among(line.cut('#').0.word_list()) }

pub spec fn among(entries: [List<u8>]) -> List<List<u8>> {
  entries.map(entry => entry.map(byte => byte.lower_ascii())).filter(is_word)
}

spec fn is_word(entry: [u8]) -> Bool {
  entry.size > 0 and every letter in entry { letter is 'a'..='z' }
}

pub spec fn all_but(found: [List<u8>], word: [u8]) -> List<List<u8>> {
  found.filter(other => other != word)
}

// Whether `added` is the word on a line of its own, when it's put after `text`.
spec fn is_own_line(text: [u8], added: [u8], word: [u8]) -> Bool {
  is_word(word)
    and (added == ['\n'] + word + ['\n']
      or added == word + ['\n'] and (text.size == 0 or text[text.size - 1] == '\n'))
}

pub proof fn own_line_adds_just_its_word(contents: [u8], added: [u8], word: [u8]) {
  require is_own_line(contents, added, word)
  claim in_file(contents + added) == in_file(contents) + [word]

  repair_stops_at_ascii(contents, added)
  repair_keeps_last_break(contents)
  text = contents.utf8_lossy().bytes

  // Neither byte-order mark can reach into the new line.
  mark_stops_at_line(text, added, word)
  mark_stops_at_line(unmarked(text), added, word)
  line_adds_word(unmarked(unmarked(text)), added, word)
}

// `lines` drops a byte-order mark too.
pub proof fn lines_hold_the_words(text: Str) {
  claim text.lines().flat_map(line => between_returns(line)) == on_lines(unmarked(text))

  endings_hold_no_words(unmarked(text))
  all = text.bytes.line_list()
  if text.starts_with("\u{feff}") and text.size > 3 {
    rest = text.bytes[3..]
    prove rest.line_list() == [all[0][3..]] + all[1..]
  }
}

proof fn endings_hold_no_words(text: [u8]) {
  decreases text.size
  claim text.line_list().flat_map(between_returns) == on_lines(text)

  end = text.find_or_end('\n')
  if end < text.size {
    endings_hold_no_words(text[end + 1..])
    if end > 0 and text[end - 1] == '\r' {
      prove text[..end] == text[..end - 1] + ['\r'] + []
      parts_join(text[..end - 1], '\r', [])
      prove between_returns(text[..end]) == between_returns(text[..end - 1])
    }
  }
}

// A character that's cut off at the end of the file can't swallow what's added.
proof fn repair_stops_at_ascii(contents: [u8], added: [u8]) {
  require every byte in added { byte < 128 }
  decreases contents.size
  claim (contents + added).utf8_lossy().bytes == contents.utf8_lossy().bytes + added

  if contents.size > 0 {
    utf8_lossy_step(contents)
    size = utf8_first_size(contents)
    repair_stops_at_ascii(contents[size..], added)
  }
}

proof fn repair_keeps_last_break(contents: [u8]) {
  claim if contents.last() == '\n' { contents.utf8_lossy().bytes.last() == '\n' }

  if contents.last() == '\n' { repair_stops_at_ascii(contents[..contents.size - 1], ['\n']) }
}

proof fn mark_stops_at_line(text: [u8], added: [u8], word: [u8]) {
  require is_own_line(text, added, word)
  claim unmarked(text + added) == unmarked(text) + added
  claim is_own_line(unmarked(text), added, word)
}

// The lines before the last are untouched, and the last keeps its words if it gains a line break.
proof fn line_adds_word(text: [u8], added: [u8], word: [u8]) {
  require is_own_line(text, added, word)
  claim on_lines(text + added) == on_lines(text) + [word]

  word_is_read(word)
  if added[0] == '\n' {
    lines_join(text, word + ['\n'])
  } else if text.size > 0 {
    unended = text[..text.size - 1]
    prove text == unended + ['\n'] + []
    prove text + added == unended + ['\n'] + (word + ['\n'])
    lines_join(unended, [])
    lines_join(unended, word + ['\n'])
  }
}

proof fn word_is_read(word: [u8]) {
  require is_word(word)
  claim on_lines(word + ['\n']) == [word]

  prove word.word_list() == [word]
  prove word.map(byte => byte.lower_ascii()) == word

  parts_one(word, '\n')
  parts_one(word, '\r')
  lines_join(word, [])
}

proof fn lines_join(first: [u8], rest: [u8]) {
  claim on_lines(first + ['\n'] + rest) == on_lines(first) + on_lines(rest)
}
