// Why adding a line to a file adds just that line's word.
part of word_format

// Whether `added` is the word on a line of its own, when it's put after `text`.
spec fn is_own_line(text: [u8], added: [u8], word: [u8]) -> Bool {
  is_word(word)
    and (added == ['\n'] + word + ['\n']
      or added == word + ['\n'] and (text.size == 0 or text[text.size - 1] == '\n'))
}

pub proof fn own_line_adds_just_its_word(contents: [u8], added: [u8], word: [u8]) {
  require is_own_line(contents, added, word)
  claim in_file(contents + added) == in_file(contents) + [word]

  repair_stops_at_ascii(contents, added)
  repair_keeps_last_break(contents)
  text = contents.utf8_lossy().bytes

  // Neither byte-order mark can reach into the new line.
  mark_stops_at_line(text, added, word)
  mark_stops_at_line(unmarked(text), added, word)
  line_adds_word(unmarked(unmarked(text)), added, word)
}

// A character that's cut off at the end of the file can't swallow what's added.
proof fn repair_stops_at_ascii(contents: [u8], added: [u8]) {
  require every byte in added { byte < 128 }
  decreases contents.size
  claim (contents + added).utf8_lossy().bytes == contents.utf8_lossy().bytes + added

  if contents.size > 0 {
    utf8_lossy_step(contents)
    size = utf8_first_size(contents)
    repair_stops_at_ascii(contents[size..], added)
  }
}

proof fn repair_keeps_last_break(contents: [u8]) {
  claim if contents.last() == '\n' { contents.utf8_lossy().bytes.last() == '\n' }

  if contents.last() == '\n' { repair_stops_at_ascii(contents[..contents.size - 1], ['\n']) }
}

proof fn mark_stops_at_line(text: [u8], added: [u8], word: [u8]) {
  require is_own_line(text, added, word)
  claim unmarked(text + added) == unmarked(text) + added
  claim is_own_line(unmarked(text), added, word)
}

// The lines before the last are untouched, and the last keeps its words if it gains a line break.
proof fn line_adds_word(text: [u8], added: [u8], word: [u8]) {
  require is_own_line(text, added, word)
  claim on_lines(text + added) == on_lines(text) + [word]

  word_is_read(word)
  if added[0] == '\n' {
    lines_join(text, word + ['\n'])
  } else if text.size > 0 {
    unended = text[..text.size - 1]
    prove text == unended + ['\n'] + []
    prove text + added == unended + ['\n'] + (word + ['\n'])
    lines_join(unended, [])
    lines_join(unended, word + ['\n'])
  }
}

proof fn word_is_read(word: [u8]) {
  require is_word(word)
  claim on_lines(word + ['\n']) == [word]

  prove word.word_list() == [word]
  prove word.map(byte => byte.lower_ascii()) == word

  parts_one(word, '\n')
  parts_one(word, '\r')
  lines_join(word, [])
}
