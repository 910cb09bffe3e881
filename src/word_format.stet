// Which words a word file holds, as README.md describes it. It's only for claims, and shares
// nothing with the code that reads or writes the file.
part proofs/reading, proofs/removal, proofs/saving

// Such a file isn't a word file at all, and mustn't be read as one or added to.
pub spec fn is_refused(contents: [u8]) -> Bool {
  (contents.size >= 2 and (contents[0], contents[1]) is (0xff, 0xfe) | (0xfe, 0xff))
    or any byte in contents { byte == 0 }
}

pub spec fn in_file(contents: [u8]) -> List<List<u8>> { in_text(contents.utf8_lossy()) }

// A file that has been through two editors can begin with two byte-order marks.
pub spec fn in_text(text: [u8]) -> List<List<u8>> { on_lines(unmarked(unmarked(text))) }

spec fn unmarked(text: [u8]) -> [u8] {
  if text.starts_with("\u{feff}") { text[3..] } else { text }
}

// A line ends at LF or CR. That puts an empty line inside a CR LF, but it holds no word.
spec fn on_lines(text: [u8]) -> List<List<u8>> { text.parts('\n').flat_map(between_returns) }

pub spec fn between_returns(text: [u8]) -> List<List<u8>> { text.parts('\r').flat_map(on_line) }

pub spec fn on_line(line: [u8]) -> List<List<u8>> { among(line.cut('#').0.word_list()) }

pub spec fn among(entries: [List<u8>]) -> List<List<u8>> {
  entries.map(entry => entry.map(byte => byte.lower_ascii())).filter(is_word)
}

spec fn is_word(entry: [u8]) -> Bool {
  entry.size > 0 and every letter in entry { letter is 'a'..='z' }
}

pub spec fn all_but(found: [List<u8>], word: [u8]) -> List<List<u8>> {
  found.filter(other => other != word)
}
