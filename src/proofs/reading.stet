// Why reading a file a line at a time finds all of its words.
part of word_format

// `lines` drops a byte-order mark too.
pub proof fn lines_hold_the_words(text: Str) {
  claim text.lines().flat_map(line => between_returns(line)) == on_lines(unmarked(text))

  endings_hold_no_words(unmarked(text))
  all = text.bytes.line_list()
  if text.starts_with("\u{feff}") and text.size > 3 {
    rest = text.bytes[3..]
    prove rest.line_list() == [all[0][3..]] + all[1..]
  }
}

proof fn endings_hold_no_words(text: [u8]) {
  decreases text.size
  claim text.line_list().flat_map(between_returns) == on_lines(text)

  end = text.find_or_end('\n')
  if end < text.size {
    endings_hold_no_words(text[end + 1..])
    if end > 0 and text[end - 1] == '\r' {
      prove text[..end] == text[..end - 1] + ['\r'] + []
      parts_join(text[..end - 1], '\r', [])
      prove between_returns(text[..end]) == between_returns(text[..end - 1])
    }
  }
}

proof fn lines_join(first: [u8], rest: [u8]) {
  claim on_lines(first + ['\n'] + rest) == on_lines(first) + on_lines(rest)
}
