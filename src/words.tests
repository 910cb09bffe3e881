test "words are separated by any blank space, and lose their capitals" {
  expect parse("no Table\r\n\n\tNOT  able") == Parsed { words: ["no", "table", "not", "able"] }
  expect parse("") == Parsed {}
}

test "comments and a byte-order mark aren't words" {
  expect parse("\u{feff}weir # a low dam\n# it's mine\nford") == Parsed { words: ["weir", "ford"] }
}

test "an entry with anything but a to z is skipped, and its line is reported" {
  expect parse("weir\ncan't ford 4x4\ncafé")
    == Parsed { words: ["weir", "ford"], skipped_lines: [2, 3] }
}
