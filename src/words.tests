test "words are separated by any blank space, and lose their capitals" {
  expect parse("no Table\r\n\n\tNOT  able") == Parsed { words: ["no", "table", "not", "able"] }
  expect parse("") == Parsed {}
}

test "comments and a byte-order mark aren't words" {
  expect parse("\u{feff}weir # a low dam\n# it's mine\nford") == Parsed { words: ["weir", "ford"] }
}

test "an entry with anything but a to z is skipped, and its line is reported" {
  expect parse("weir\ncan't ford 4x4\ncafé")
    == Parsed { words: ["weir", "ford"], skipped_lines: [2, 3] }
}

table Line         | text: Str   | word_count: Size | is_skipped: Bool {
  empty            | ""          | 0                | false
  words            | "weir Weir" | 2                | false
  comment          | "# ford x1" | 0                | false
  word_and_comment | "weir#"     | 1                | false
  mistake          | "x1 weir"   | 1                | true
}

table Ending | text: Str {
  lf         | "\n"
  cr_lf      | "\r\n"
  cr         | "\r"
}

test "lines keep their words and their numbers, with any mix of endings" (
  ended: List<(Line, Ending)>,
  last: Line,
) {
  var text = "", lines = List<Line>()
  for (line, ending) in ended {
    is_rest_of_cr_lf = text.ends_with("\r") and line is :empty and ending is :lf
    if not is_rest_of_cr_lf { lines.push(line) }
    text.add("{line.text}{ending.text}")
  }

  lines.push(last)
  var expected = Parsed {}
  for index, line in lines {
    expected.words.grow_by(line.word_count, "weir")
    if line.is_skipped { expected.skipped_lines.push(index + 1) }
  }

  expect parse(text + last.text) == expected
}
