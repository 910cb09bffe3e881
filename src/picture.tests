import ./helpers { list_of, river_of }
import ./model { Model }
import ./picture_model

fn drawn(moves: Str, draft: Str = "", columns: Int = 31, drift: Int = 0) -> Frame {
  var frame = Frame.new((columns, height))
  draw(edit frame, river_of(moves, list_of(moves)), draft, drift)
  frame
}

test "each bank shows its own breaks, and the one behind shows the overhang" {
  expect drawn("no not table").text().lines() == [
    "       ╭───┬─────────╮",
    "North  │n o│t a b l e│",
    "───────┴───┴─────────┴─────────",
    "~   ~~  N O T a b l e      ~  ~",
    "───────┬─────┬─────────────────",
    "South ▸│n o t│a b l e",
    "       ╰─────╯",
  ]
}

test "a letter that differs is kept off the bank" {
  frame = drawn("no not table", "ax")
  expect frame.text().lines()[5..] == ["South ▸│n o t│a b l e", "       ╰─────╯  x"]
  expect frame.cursor == (18, 5)
}

test "nobody has the turn on a finished river" {
  frame = drawn("no not table able")
  expect frame.cursor is none and not frame.text().contains("▸")
}

test "a long river scrolls to its end" {
  expect drawn("a an {"no on ".repeat(40)}net").text().contains("n o│n e t│")
}

test "the cursor stays in view under a long overhang, and at the end of a long draft" {
  (column, _) = drawn("z".repeat(50), "z".repeat(each(0, 20, 90))).cursor else panic("no cursor")
  expect label_width <= column < 31
}

fn expect_in_line(moves: [Text], draft: Str, columns: Int, drift: Int) {
  frame = drawn(moves.join(" "), draft, columns, drift)
  banks = Model { listed: [], moves }.banks()
  picture_model.expect_shown(frame.text().split('\n').list(), frame.cursor, columns, banks, draft)
}

type WordSize = Int where 1 <= it <= 14
type Columns = Int where 9 <= it <= 140  // Nine leave room for one letter.
type Letter = u8 where 'a' <= it <= 'z'

// The draft copies this much of the overhang, and goes on with any letters.
data Draft { copied: WordSize?, letters: List<Letter> }

test "each letter and break stays in its place as the river scrolls" (
  sizes: [WordSize; 30],
  draft: Draft,
  columns: Columns,
  drift: u16,
) {
  for count in 0..=sizes.size {
    moves = model.moves_of(sizes[..count].map(size => Int(size)), finishes: false)
    overhang = Model { listed: [], moves }.banks().overhang()
    typed = overhang.first_bytes(draft.copied else 0)
      + draft.letters.map(letter => "{Char(letter)}").join("")
    expect_in_line(moves, typed, columns, drift)
  }
}

test "a finished river's end is in view and in line" (sizes: [WordSize; 30], columns: Columns) {
  for count in 2..=sizes.size {
    expect_in_line(
      model.moves_of(sizes[..count].map(size => Int(size)), finishes: true),
      "",
      columns,
      0,
    )
  }
}

test "words that are far wider than the screen stay in line" {
  sizes = each([70_000, 3], [70_000, 69_990], [3, 70_000, 69_995, 4])
  expect_in_line(model.moves_of(sizes, finishes: each(false, true)), "", each(79, 80), 0)
}
