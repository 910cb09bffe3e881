// Checks the screen's layout on generated rivers and widths.
import system { FakeDisk }
import extra/term_ui as ui
import ./app { App }
import ./headless { backspace, pasted, render, usual_size }
import ./helpers { banks_of, list_of }
import ./model { Banks, Model }
import ./picture_model

with Fs, Disk, FileInfo, FileControl = FakeDisk.new()

const reading_row = 13
const title_width = 13  // with the margin

fn help_row(rows: [Str]) -> Int {
  rows.find_where(row => row.starts_with(" enter play")) else panic("there's no key help")
}

fn words_after_title(row: Str) -> List<Text> {
  row.replace("…", ".").pad_end(title_width)[title_width..].words().map(word => "{word}")
}

// Each bank's reading is whole, or is marked as cut and has its last words.
fn expect_readings(rows: [Str], banks: Banks) {
  south_row = rows.find_where(row => row.starts_with(" South")) else panic("South has no reading")
  for (title, bank, shown) in [
    ("North", banks.north, rows[..south_row]),
    ("South", banks.south, rows[south_row..]),
  ] {
    seen = shown.flat_map(words_after_title)
    if shown[0].starts_with(" {title} reads") {
      expect seen == bank
    } else {
      expect shown[0].starts_with(" {title}     … ")
      expect 0 < seen.size < bank.size and seen == bank.last_items(seen.size)
    }
  }
}

type WordSize = Int where 1 <= it <= 14
type Columns = Int where 45 <= it <= 100  // Each word fits on a row of its reading.

test "the picture and the readings follow a long river, as it's played and taken back" (
  sizes: [WordSize; 90],
  columns: Columns,
) {
  moves = model.moves_of(sizes.map(size => Int(size)), finishes: true)
  var app = App.new(list_of(moves.join(" "))), session = ui.Session.new((columns, 24))
  var expected = Model { listed: moves }
  for batch in moves.chunks(13) {
    keys = batch.join(" ") + " "
    expected.paste(keys)
    played = render(edit session, edit app, pasted(keys))
    picture_model.expect_on_screen(played, expected.banks(), expected.draft)
    rows = played.text().lines()
    expect_readings(rows[reading_row..help_row(rows)], expected.banks())

    expected.erase()
    taken_back = render(edit session, edit app, backspace)
    picture_model.expect_on_screen(taken_back, expected.banks(), expected.draft)
    _ = expected.type_char(' ')
    expect render(edit session, edit app, " ").text() == played.text()
  }
}

type FullColumns = Int where 80 <= it <= 140
type MoveCount = Int where 0 <= it <= 60

fn filled_rows(edit session: ui.Session, edit app: App, size: (Int, Int)) -> List<Text> {
  session.resize(size)
  frame = render(edit session, edit app, "")
  frame.text().lines().filter(row => not row.is_blank()).map(row => "{row}")
}

// Only a reading may be shorter than it is on a screen with rows to spare.
test "from 80 by 20 up, the screen has all of its parts" (
  sizes: [WordSize; 60],
  count: MoveCount,
  columns: FullColumns,
  shows_hints: Bool,
  has_long_message: Bool,
  presses_minus: Bool,
  is_crossing: Bool,
) {
  moves = model.moves_of(sizes.map(size => Int(size)), finishes: true)
  var app = App.new(list_of(moves.join(" "))), session = ui.Session.new(usual_size)
  if is_crossing { app.start_crossing(moves[0], moves[moves.size - 1]) }
  mine = moves[app.board.river.north.size..][..count]
  _ = render(edit session, edit app, pasted("{mine.join(" ")} "))
  if has_long_message {
    _ = render(edit session, edit app, pasted("{"z".repeat(50)} "))
  }

  if presses_minus { _ = render(edit session, edit app, "-") }
  if shows_hints { _ = render(edit session, edit app, "\t") }

  roomy = filled_rows(edit session, edit app, (columns, 50))
  start = roomy.find_where(row => row.starts_with(" North reads"))
  hints_height = if shows_hints and not app.board.river.is_finished() { 4 } else { 0 }
  below = hints_height + roomy.size - help_row(roomy.map(row => row[..]))
  for height in 20..=26 {
    rows = filled_rows(edit session, edit app, (columns, height))
    if start is some(above) {
      expect rows.first_items(above) == roomy[..above]
      expect rows.last_items(below) == roomy.last_items(below)
      expect rows.size >= above + 2 + below
      expect_readings(rows[above..rows.size - below].map(row => row[..]), banks_of(app.board.river))
    } else {
      expect rows == roomy
    }
  }
}
