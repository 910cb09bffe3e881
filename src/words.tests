test "words are separated by any blank space, and lose their capitals" {
  expect parse("no Table\r\n\n\tNOT  able") == Parsed { words: ["no", "table", "not", "able"] }
  expect parse("") == Parsed {}
}

test "comments and a byte-order mark aren't words" {
  expect parse("\u{feff}weir # a low dam\n# it's mine\nford") == Parsed { words: ["weir", "ford"] }
}

test "an entry with anything but a to z is skipped, and its line is reported" {
  expect parse("weir\ncan't ford 4x4\ncafé")
    == Parsed { words: ["weir", "ford"], skipped_lines: [2, 3] }
}

table Line         | text: Str   | word_count: Size | is_skipped: Bool {
  empty            | ""          | 0                | false
  words            | "weir Weir" | 2                | false
  comment          | "# ford x1" | 0                | false
  word_and_comment | "weir#"     | 1                | false
  mistake          | "x1 weir"   | 1                | true
}

table Ending | text: Str {
  lf         | "\n"
  cr_lf      | "\r\n"
  cr         | "\r"
}

test "lines keep their words and their numbers, with any mix of endings" (
  ended: List<(Line, Ending)>,
  last: Line,
) {
  var text = "", lines = List<Line>()
  for (line, ending) in ended {
    is_rest_of_cr_lf = text.ends_with("\r") and line is :empty and ending is :lf
    if not is_rest_of_cr_lf { lines.push(line) }
    text.add("{line.text}{ending.text}")
  }

  lines.push(last)
  var expected = Parsed {}
  for index, line in lines {
    expected.words.grow_by(line.word_count, "weir")
    if line.is_skipped { expected.skipped_lines.push(index + 1) }
  }

  expect parse(text + last.text) == expected
}

test "only the letters of the entries that are read as a word are taken out" {
  (before, after) = each(
    (
      "# zorb is mine\r\nZorb blick zorbs\r\nzorb# again\rzorb's ZORB",
      "# zorb is mine\r\n blick zorbs\r\n# again\rzorb's ",
    ),
    ("", ""),
    ("zorb#zorb zorb\rzorb\n", "#zorb zorb\r\n"),
    ("\u{feff}zorb \u{feff}zorb", "\u{feff} \u{feff}zorb"),
    ("\u{feff}\u{feff}zorb", "\u{feff}\u{feff}"),
    ("\u{feff}\u{feff}\u{feff}zorb", "\u{feff}\u{feff}\u{feff}zorb"),
  )
  expect without(before, "zorb") == after.bytes
}

// A ? stands for a byte that isn't UTF-8.
table Entry    | text: Str    | is_zorb: Bool {
  empty        | ""           | false
  small        | "zorb"       | true
  capitals     | "ZoRB"       | true
  shorter      | "zor"        | false
  longer       | "zorbzorb"   | false
  skipped      | "zorb's"     | false
  no_break     | "\u{a0}zorb" | false
  vertical_tab | "zorb\x0b"   | false
  damaged      | "zorb?"      | false
}

table Gap   | text: Str {
  space     | " "
  tab       | "\t"
  form_feed | "\x0c"
  comment   | "#"
  lf        | "\n"
  cr        | "\r"
}

type MarkCount = Int where 0 <= it <= 2

test "a file without a word is just as if the word had never been written in it" (
  marks: MarkCount,
  ended: List<(Entry, Gap)>,
  last: Entry,
) {
  var before = "\u{feff}".repeat(marks), after = "\u{feff}".repeat(marks)
  for (entry, gap) in ended.map(pair => (pair.0, pair.1.text)) + [(last, "")] {
    is_comment = before.replace("\r", "\n").split('\n').last() is some(line) and line.has('#')
    before.add("{entry.text}{gap}")
    after.add(if entry.is_zorb and not is_comment { gap } else { "{entry.text}{gap}" })
  }

  contents = before.bytes.replace("?", [0xe9])
  left = without(contents, "zorb")
  expect left == after.bytes.replace("?", [0xe9])
  expect parse(left.utf8_lossy()).words
    == parse(contents.utf8_lossy()).words.filter(word => word != "zorb")
}
