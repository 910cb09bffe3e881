// Says what each cell of the picture has to show, from the banks' words alone. Places are counted
// from the start of the river, two to a letter: the even ones are where a word break can go.
import extra/tui { Frame }
import ./model { Banks }

const label_width = 7

// `marks` has the outer row's first, middle and last word breaks, and then the shore's.
data Side { letters: Text, breaks: Set<Int>, typed: Text?, marks: List<Char> }

data Picture { north: Side, south: Side, river: Text, agreed: Int }

fn side_of(bank: [Text], typed: Str?, marks: Str) -> Side {
  Side {
    letters: bank.join(""),
    breaks: Set.of(model.breaks(bank)),
    typed,
    marks: marks.char_list(),
  }
}

fn Side.has_break(self, place: Int) -> Bool {
  place % 2 == 0 and (@breaks.has(place / 2) or place == 0 and not @letters.is_empty())
}

fn Side.typed_at(self, place: Int) -> u8? {
  if place % 2 == 0 { none } else { (try @typed).get(place / 2 - @letters.size) }
}

fn Side.outer(self, place: Int, river: Str) -> Char {
  end = 2 * @letters.size
  if @has_break(place) {
    return @marks[if place == 0 { 0 } else if place < end { 1 } else { 2 }]
  }

  if place < end { return '─' }
  if @typed_at(place) is some(typed) and river.get(place / 2) is some(wanted) and typed != wanted {
    return Char(typed)
  }

  ' '
}

// Both banks show the river's own letter wherever it has one.
fn Side.inner(self, place: Int, river: Str) -> Char {
  if place % 2 == 0 {
    return if @has_break(place) { '│' } else { ' ' }
  }

  Char(river.get(place / 2) else @typed_at(place) else ' ')
}

fn Side.shore(self, place: Int) -> Char {
  if @has_break(place) { @marks[3] } else { '─' }
}

// It's none for open water.
fn Picture.water(self, place: Int) -> Char? {
  if @river.is_empty() or place > 2 * @river.size { return none }
  if place % 2 == 0 { return ' ' }
  letter = @river[place / 2]
  Char(if place / 2 < @agreed { letter.upper_ascii() } else { letter })
}

fn Picture.cells(self, place: Int) -> [Char?; 7] {
  [
    @north.outer(place, @river),
    @north.inner(place, @river),
    @north.shore(place),
    @water(place),
    @south.shore(place),
    @south.inner(place, @river),
    @south.outer(place, @river),
  ]
}

// Expects all seven rows to show one stretch of the river, wherever that has scrolled to.
pub fn expect_shown(rows: [Str], cursor: (Int, Int)?, columns: Int, banks: Banks, draft: Str) {
  has_turn = if banks.is_finished() {
    [false, false]
  } else {
    [banks.is_norths_turn(), not banks.is_norths_turn()]
  }

  picture = Picture {
    north: side_of(banks.north, if has_turn[0] { draft } else { none }, "╭┬╮┴"),
    south: side_of(banks.south, if has_turn[1] { draft } else { none }, "╰┴╯┬"),
    river: [banks.north.join(""), banks.south.join("")].max_by(letters => letters.size) else "",
    agreed: banks.length(),
  }

  grid = rows.map(row => row.pad_end(columns).char_list())
  expect rows[1].starts_with("North") and (grid[1][6] == '▸') == has_turn[0]
  expect rows[5].starts_with("South") and (grid[5][6] == '▸') == has_turn[1]

  // The cursor, or else the finish, is in view, and says how far the river has scrolled.
  var scrolled = 0
  if banks.is_finished() {
    expect cursor is none
    column = grid[0].find('╮') else panic("the finish is out of view")
    scrolled = 2 * banks.length() - (column - label_width)
  } else {
    (column, row) = cursor else panic("there's no cursor")
    expect label_width <= column < columns and row == if has_turn[0] { 1 } else { 5 }
    scrolled = 2 * (banks.length() + draft.size) + 1 - (column - label_width)
  }

  expect scrolled >= 0
  for column in label_width..columns {
    for row, expected in picture.cells(scrolled + column - label_width) {
      shown = grid[row][column]
      if expected is some(cell) {
        expect (row, column, shown) == (row, column, cell)
      } else {
        expect shown is '~' | ' '
      }
    }
  }
}

// Checks the picture on a whole screen of the usual height, which has a margin of one column.
pub fn expect_on_screen(frame: Frame, banks: Banks, draft: Str) {
  top = 2
  rows = frame.text().lines()
  picture = rows[top..top + 7].map(row => row.trim_prefix(" "))
  cursor = frame.cursor.map(((column, row)) => (column - 1, row - top))
  expect_shown(picture, cursor, frame.columns - 2, banks, draft)
}
