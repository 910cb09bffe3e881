// Why taking a word's entries out of a file leaves its other words alone.
part of word_format

spec fn ends_entry(byte: u8) -> Bool { byte is ' ' | '\t' | '\n' | '\r' | 0x0c | '#' }

spec fn is_entry(text: [u8]) -> Bool {
  every byte in text { not ends_entry(byte) }
}

pub spec fn entry_size(text: [u8]) -> Int {
  decreases text.size
  claim 0 <= result <= text.size and (result == text.size or ends_entry(text[result]))
  claim every at in 0..result { not ends_entry(text[at]) }

  if text.size == 0 or ends_entry(text[0]) { 0 } else { 1 + entry_size(text[1..]) }
}

spec fn is_comment_after(ending: u8, is_comment: Bool) -> Bool {
  ending == '#' or (is_comment and ending != '\n' and ending != '\r')
}

// What's left of the rest of a file, which may begin inside a comment.
pub spec fn stripped(text: [u8], word: [u8], is_comment: Bool) -> [u8] {
  decreases text.size

  end = entry_size(text)
  kept = if is_comment or not text[..end].equals_no_case_ascii(word) { text[..end] } else { [] }
  if end == text.size { return kept }
  kept + [text[end]] + stripped(text[end + 1..], word, is_comment_after(text[end], is_comment))
}

pub spec fn stripped_file(contents: [u8], word: [u8]) -> [u8] {
  body = unmarked(unmarked(contents))
  contents[..contents.size - body.size] + stripped(body, word, false)
}

pub proof fn loses_just_the_word(contents: [u8], word: [u8]) {
  require is_word(word)
  claim in_file(stripped_file(contents, word)) == all_but(in_file(contents), word)
  claim is_refused(contents) or not is_refused(stripped_file(contents, word))

  body = unmarked(unmarked(contents))
  left = stripped_file(contents, word)
  file_is_read_as_bytes(contents)
  file_is_read_as_bytes(left)
  start_is_kept(body, word)
  no_zero_is_added(body, word, false)
  prove unmarked(unmarked(left)) == stripped(body, word, false)
  rest_loses_just_the_word(body, word, false)
}

// So no byte-order mark can come to the start.
proof fn start_is_kept(text: [u8], word: [u8]) {
  spec left = stripped(text, word, false)
  claim left[..entry_size(left)].is_prefix_of(text)
}

proof fn no_zero_is_added(text: [u8], word: [u8], is_comment: Bool) {
  decreases text.size
  claim text.has(0) or not stripped(text, word, is_comment).has(0)

  end = entry_size(text)
  if end < text.size {
    no_zero_is_added(text[end + 1..], word, is_comment_after(text[end], is_comment))
  }
}

// The words in the rest of a file, which may begin inside a comment.
spec fn in_rest(text: [u8], is_comment: Bool) -> List<List<u8>> {
  on_lines(if is_comment { ['#'] + text } else { text })
}

spec fn in_entry(entry: [u8], is_comment: Bool) -> List<List<u8>> {
  if is_comment { [] } else { among([entry]) }
}

proof fn rest_loses_just_the_word(text: [u8], word: [u8], is_comment: Bool) {
  require is_word(word)
  decreases text.size
  claim in_rest(stripped(text, word, is_comment), is_comment)
    == all_but(in_rest(text, is_comment), word)

  end = entry_size(text)
  entry = text[..end]
  kept = if is_comment or not entry.equals_no_case_ascii(word) { entry } else { [] }
  same_but_for_case(entry, word)
  prove in_entry(kept, is_comment) == all_but(in_entry(entry, is_comment), word)
  if end == text.size {
    last_entry_is_read(text, is_comment)
    last_entry_is_read(kept, is_comment)
  } else {
    (ending, rest) = (text[end], text[end + 1..])
    goes_on = is_comment_after(ending, is_comment)
    first_entry_is_read(entry, ending, rest, is_comment)
    first_entry_is_read(kept, ending, stripped(rest, word, goes_on), is_comment)
    rest_loses_just_the_word(rest, word, goes_on)
  }
}

proof fn same_but_for_case(entry: [u8], word: [u8]) {
  require is_word(word)
  claim entry.equals_no_case_ascii(word) == (among([entry]) == [word])
}

// Repairing a file's UTF-8 changes none of its words.
proof fn file_is_read_as_bytes(contents: [u8]) {
  claim in_file(contents) == in_rest(unmarked(unmarked(contents)), false)

  repair_keeps_mark(contents)
  repair_keeps_words(unmarked(unmarked(contents)), false)
}

proof fn repair_keeps_mark(contents: [u8]) {
  claim unmarked(contents.utf8_lossy()) == unmarked(contents).utf8_lossy().bytes

  if contents.size > 0 { utf8_lossy_step(contents) }
}

proof fn repair_keeps_words(text: [u8], is_comment: Bool) {
  decreases text.size
  claim in_rest(text.utf8_lossy(), is_comment) == in_rest(text, is_comment)

  end = entry_size(text)
  entry = text[..end]
  repair_keeps_entry(entry)
  if end == text.size {
    last_entry_is_read(text, is_comment)
    last_entry_is_read(text.utf8_lossy(), is_comment)
  } else {
    (ending, rest) = (text[end], text[end + 1..])
    repair_splits_at_ascii(entry, ending, rest)
    first_entry_is_read(entry, ending, rest, is_comment)
    first_entry_is_read(entry.utf8_lossy(), ending, rest.utf8_lossy(), is_comment)
    repair_keeps_words(rest, is_comment_after(ending, is_comment))
  }
}

proof fn repair_splits_at_ascii(first: [u8], byte: u8, rest: [u8]) {
  require byte < 128
  decreases first.size
  claim (first + [byte] + rest).utf8_lossy().bytes
    == first.utf8_lossy().bytes + [byte] + rest.utf8_lossy().bytes

  whole = first + [byte] + rest
  utf8_lossy_step(whole)
  if first.size > 0 {
    size = utf8_first_size(first)
    repair_splits_at_ascii(first[size..], byte, rest)
  }
}

proof fn repair_keeps_entry(entry: [u8]) {
  require is_entry(entry)
  claim is_entry(entry.utf8_lossy()) and among([entry.utf8_lossy().bytes]) == among([entry])

  repair_keeps_ascii(entry)
}

spec fn is_ascii(text: [u8]) -> Bool {
  every byte in text { byte < 128 }
}

proof fn repair_keeps_ascii(entry: [u8]) {
  require is_entry(entry)
  decreases entry.size
  claim is_entry(entry.utf8_lossy()) and is_ascii(entry.utf8_lossy()) == is_ascii(entry)

  if entry.size > 0 {
    utf8_lossy_step(entry)
    repair_keeps_ascii(entry[utf8_first_size(entry)..])
  }
}

// A file can be read an entry at a time, as well as by lines.
proof fn first_entry_is_read(entry: [u8], ending: u8, rest: [u8], is_comment: Bool) {
  require is_entry(entry), ends_entry(ending)
  claim in_rest(entry + [ending] + rest, is_comment)
    == in_entry(entry, is_comment) + in_rest(rest, is_comment_after(ending, is_comment))

  start = if is_comment { ['#'] + entry } else { entry }
  if ending is '\n' | '\r' {
    last_entry_is_read(entry, is_comment)
    line_ends(start, ending, rest)
  } else {
    line = first_line(rest)
    first_line_grows(start + [ending], rest)
    first_line_grows(['#'], rest)
    first_line_grows([], rest)
    prove on_line(['#'] + line) == []
    if is_comment {
      // The whole line is a comment, so it has no words.
      prove on_line(start + [ending] + line) == []
    } else {
      entry_begins_line(entry, ending, line)
    }
  }
}

proof fn last_entry_is_read(entry: [u8], is_comment: Bool) {
  require is_entry(entry)
  claim in_rest(entry, is_comment) == in_entry(entry, is_comment)

  line = if is_comment { ['#'] + entry } else { entry }
  parts_one(line, '\n')
  parts_one(line, '\r')
  one_entry(entry)
}

proof fn one_entry(entry: [u8]) {
  require is_entry(entry)
  claim among(entry.word_list()) == among([entry])
}

spec fn first_line(text: [u8]) -> [u8] { text.parts('\n')[0].parts('\r')[0] }

spec fn on_later_lines(text: [u8]) -> List<List<u8>> {
  parts = text.parts('\n')
  parts[0].parts('\r')[1..].flat_map(on_line) + parts[1..].flat_map(between_returns)
}

proof fn first_line_grows(start: [u8], text: [u8]) {
  require not start.has('\n'), not start.has('\r')
  claim on_lines(start + text) == on_line(start + first_line(text)) + on_later_lines(text)

  first_part_grows(start, text, '\n')
  first_part_grows(start, text.parts('\n')[0], '\r')
}

proof fn first_part_grows(start: [u8], text: [u8], separator: u8) {
  require not start.has(separator)

  spec parts = text.parts(separator)
  claim (start + text).parts(separator) == [start + parts[0]] + parts[1..]
}

proof fn line_ends(line: [u8], ending: u8, rest: [u8]) {
  require not line.has('\n'), ending is '\n' | '\r'
  claim on_lines(line + [ending] + rest) == on_lines(line) + on_lines(rest)

  if ending == '\n' {
    lines_join(line, rest)
  } else {
    parts = rest.parts('\n')
    prove parts == [parts[0]] + parts[1..]
    first_part_grows(line + ['\r'], rest, '\n')
    parts_one(line, '\n')
    parts_join(line, '\r', parts[0])
  }
}

proof fn entry_begins_line(entry: [u8], ending: u8, line: [u8]) {
  require is_entry(entry), ends_entry(ending)
  claim on_line(entry + [ending] + line)
    == among([entry]) + if ending == '#' { [] } else { on_line(line) }

  one_entry(entry)
  uncommented = (entry + [ending] + line).cut('#').0
  if ending != '#' {
    prove uncommented == entry + [ending] + line.cut('#').0
    space_ends_entry(entry, ending, line.cut('#').0)
  }
}

proof fn space_ends_entry(entry: [u8], space: u8, rest: [u8]) {
  require is_entry(entry), ends_entry(space), space != '#'
  claim (entry + [space] + rest).word_list() == entry.word_list() + rest.word_list()
}
