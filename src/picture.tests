import ./words

fn drawn(moves: Str, draft: Str = "") -> Frame {
  played = words.parse(moves).words
  var river = River.new(), frame = Frame.new((31, height))
  for word in played { river.play(word, Set.of(played)) }
  draw(edit frame, river, draft, 0)
  frame
}

test "each bank shows its own breaks, and the one behind shows the overhang" {
  expect drawn("no not table").text().lines() == [
    "       ╭───┬─────────╮",
    "North  │n o│t a b l e│",
    "───────┴───┴─────────┴─────────",
    "~   ~~  N O T a b l e      ~  ~",
    "───────┬─────┬─────────────────",
    "South ▸│n o t│a b l e",
    "       ╰─────╯",
  ]
}

test "a letter that differs is kept off the bank" {
  frame = drawn("no not table", "ax")
  expect frame.text().lines()[5..] == ["South ▸│n o t│a b l e", "       ╰─────╯  x"]
  expect frame.cursor == (18, 5)
}

test "nobody has the turn on a finished river" {
  frame = drawn("no not table able")
  expect frame.cursor is none and not frame.text().contains("▸")
}

test "a long river scrolls to its end" {
  expect drawn("a an {"no on ".repeat(40)}net").text().contains("n o│n e t│")
}

test "the cursor stays in view under a long overhang, and at the end of a long draft" {
  (column, _) = drawn("z".repeat(50), "z".repeat(each(0, 20, 90))).cursor else panic("no cursor")
  expect label_width <= column < 31
}
