// What the screen shows, and where.
import extra/term_ui as ui
import extra/tui { Style }
import ./app { App }
import ./board { Board }
import ./crossing { Crossing }
import ./hints { Hint, Outlook }
import ./keys
import ./messages { Notice, Status }
import ./own_words
import ./picture
import ./river { Bank, River }
import ./wording

const ripple_time = 500ms
const message_height = 2

// The screen's parts, from top to bottom, and the rows that each needs.
table Part | height: Size       | extra_in_crossing: Size {
  river    | 2 + picture.height | 0  // The heading, and the goal or a blank row, come first.
  message  | message_height     | 1  // A crossing says how to solve it.
  readings | Bank.all.size      | 0
  hints    | hints.row_count    | 0
  key_help | 2                  | 0
}

// This runs again after every key or timer, so the state only changes if a handler has run.
pub fn show(edit app: App, place: own_words.Place) {
  // A search for hints can take seconds, so one is the most that a pass may do, whatever it plays.
  claim hints.find.calls.size <= 1

  ui.with_size((_, rows) => {
    gap = gap_for(app.board, rows)
    ui.column(height: :fill, gap: gap, padding: (1, 0), () => {
      for part in Part.all { show_part(part, app, gap) }
    })
  })

  keys.handle(edit app, place)
  app.refresh_hints()
}

// The parts only have blank rows between them if they would all still fit. Rows count even while
// they're hidden, so that the picture doesn't move as they come and go.
fn gap_for(board: Board, rows: Size) -> Size {
  var needed = Part.all.sum(part => part.height) + Part.all.size - 1
  if board.crossing is not none { needed += Part.all.sum(part => part.extra_in_crossing) }
  if needed <= rows { 1 } else { 0 }
}

fn show_part(part: Part, app: App, gap: Size) {
  board = app.board
  match part {
    :river => ui.column(gap: if board.crossing is none { gap } else { 0 }, () => {
      heading(app)
      if board.crossing is some(puzzle) { goal_line(puzzle, board.word_count()) }
      river_picture(board)
    })
    :message => ui.column(() => {
      if board.crossing is not none and board.word_count() == 0 { ui.text(wording.how_to_solve) }
      ui.column(height: :fixed(part.height), () => message(app))
    })
    :readings => if board.river.north.is_empty() and app.hints is none {
      ui.column(height: :fill, () => ui.text(wording.how_to_play))
    } else {
      readings(board.river)
    }
    :hints => if app.hints is some(found) and not found.is_empty() {
      outlooks = if board.crossing is none { hints.ordinary_rows } else { hints.crossing_rows }
      hint_rows(found, outlooks, board.draft)
    }
    :key_help => ui.key_help()
  }
}

fn heading(app: App) {
  best = if app.best is some(longest) { " · best {longest.length().with_commas()}" } else { "" }
  ui.row(gap: 1, () => {
    ui.label("THE SPACES HAVE MOVED", style: Style { bold: true }, width: :fill)
    ui.label("{app.board.river.length().with_noun("letter", "letters")}{best}")
  })
}

fn goal_line(puzzle: Crossing, word_count: Int) {
  ui.row(gap: 1, () => {
    ui.label("Goal \"{puzzle.goal}\"", style: Style { color: :cyan, bold: true }, width: :fill)
    ui.label("{word_count.with_noun("word", "words")} · par {puzzle.par.with_commas()}")
  })
}

fn river_picture(board: Board) {
  // The timer's only job is to make the view run again.
  _ = ui.every("ripples", ripple_time)
  drift = ui.elapsed().ms() / ripple_time.ms()
  ui.canvas(height: :fixed(picture.height), (edit frame) => {
    picture.draw(edit frame, board.river, board.draft, drift)
  })
}

fn message(app: App) {
  notice = app.messages.notice else return status_rows(app)
  if notice.hides_status() { return notice_rows(notice, app.board.draft, message_height) }

  notice_rows(notice, app.board.draft, 1)
  status_rows(app)
}

fn notice_rows(notice: Notice, draft: Str, height: Size) {
  ui.column(style: Style { color: :magenta }, () => {
    ui.with_size(height: :fixed(height), (columns, _) => {
      match wording.of_notice(notice, draft, columns, height) {
        :paragraph(text) => ui.text(text)
        :rows(rows) => for row in rows { ui.label(row) }
      }
    })
  })
}

// This takes the rows that a notice leaves.
fn status_rows(app: App) {
  status = app.status()
  ui.with_size((columns, rows) => {
    ui.text(wording.of_status(status, app, columns, rows), style: status_style(status))
  })
}

table status_style(status: Status) -> Style {
  :opening or :flowing => Style {}
  :refused(_)          => Style { color: :red }
  :dead_end            => Style { color: :red, bold: true }
  :finished(:missed)   => Style { color: :cyan }
  :finished(_)         => Style { color: :cyan, bold: true }
}

// Each bank gets half of the rows that are left, and shows its latest words if that's too few.
fn readings(river: River) {
  ui.with_size((columns, rows) => {
    for bank in Bank.all {
      title = "{bank.title} reads "
      reading = tui.Run { text: river.words_on(bank).join(" ") }
      lines = tui.wrap([reading], max(columns - title.size, 1))
      shown = lines.last_items(max(rows / 2, 1))
      ui.row(() => {
        ui.label(
          if shown.size < lines.size { "{bank.title}     … " } else { title },
          style: picture.bank_style(bank),
        )
        ui.text(shown.flat_map(line => line.map(run => run.text)).join(""), width: :fill)
      })
    }
  })
}

table outlook_label(outlook: Outlook) -> (Str, Style) {
  :finishes   => ("Finishes", Style { color: :cyan, bold: true })
  :open_water => ("Flows on", Style { color: :cyan })
  :narrows    => ("Ends soon", Style {})
  :no_finish  => ("Can't end", Style { dim: true })
  :solves     => ("Solves", Style { color: :cyan, bold: true })
  :shortest   => ("Shortest", Style { color: :cyan })
  :longer     => ("Longer", Style {})
  :no_way     => ("No way", Style { dim: true })
}

// Shows a row for each outlook, with the words that begin with the draft.
fn hint_rows(found: [Hint], outlooks: [Outlook], draft: Str) {
  title_width = 12
  ui.with_size(height: :fixed(outlooks.size), (columns, _) => {
    for outlook in outlooks {
      (title, style) = outlook_label(outlook)
      var matching = List<Str>()
      for hint in found {
        if hint.outlook == outlook and hint.word.starts_with(draft) { matching.push(hint.word) }
      }

      words = as_many_as_fit(matching, columns - title_width)
      ui.label("{title.pad_end(title_width)}{words}", style: style)
    }
  })
}

fn as_many_as_fit(words: [Str], width: Int) -> Text {
  if words.is_empty() { return "-" }
  var line = ""
  for index, word in words {
    left = words.size - index
    more = "+{left.with_commas()} more"
    needed = if left == 1 { word.size } else { word.size + 1 + more.size }
    if line.size + needed > width { return line + more }
    line.add(if left == 1 { word } else { "{word} " })
  }

  line
}
