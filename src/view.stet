// What the screen shows, and where.
import io
import system
import unicode
import extra/term_ui as ui
import extra/tui { Style }
import ./app { App }
import ./board { Finish }
import ./crossing { Crossing }
import ./hints { Hint, Outlook }
import ./keys
import ./messages { Notice, WhyKept, WhyUndealt }
import ./own_words
import ./picture
import ./river { Bank, Refusal, River }

const ripple_time = 500ms
const message_height = 2
const min_quote_width = 5  // All that a dead end's message can spare on one row of 80 columns.

const how_to_play = """
  Two countries read the same river of letters, but put the spaces in different places. Type a word for the bank that's behind. Letters that stick out begin the other bank's next word. The river ends as soon as both banks break together, so keep them apart for as long as you can.

  To see it work, type: no not table able
  For a puzzle with a goal and a par, press Ctrl-P.
  """

const how_to_solve = "To solve it, finish the river with the goal as the last word of either bank."

// This runs again after every key or timer, so the state only changes if a handler has run.
pub fn show(edit app: App, place: own_words.Place) {
  // A search for hints can take seconds, so one is the most that a pass may do, whatever it plays.
  claim hints.find.calls.size <= 1

  ui.with_size((_, rows) => all_parts(app, gap_for(app, rows)))
  keys.handle(edit app, place)
  app.refresh_hints()
}

fn all_parts(app: App, gap: Size) {
  ui.column(height: :fill, gap: gap, padding: (1, 0), () => {
    // A crossing's goal takes the place of the gap under the heading.
    ui.column(gap: if app.board.crossing is none { gap } else { 0 }, () => {
      heading(app)
      if app.board.crossing is some(puzzle) { goal_line(puzzle, app.board.word_count()) }
      river_picture(app)
    })

    ui.column(() => {
      if app.board.crossing is not none and app.board.word_count() == 0 { ui.text(how_to_solve) }
      ui.column(height: :fixed(message_height), () => message(app))
    })

    if app.board.river.north.is_empty() and app.hints is none {
      ui.column(height: :fill, () => ui.text(how_to_play))
    } else {
      readings(app.board.river)
    }

    if app.hints is some(found) and not found.is_empty() {
      outlooks = if app.board.crossing is none { hints.ordinary_rows } else { hints.crossing_rows }
      hint_rows(found, outlooks, app.board.draft)
    }

    ui.key_help()
  })
}

// The screen's parts only have blank rows between them if they would all still fit. The hints count
// even while they're hidden, so that the picture doesn't move as they come and go, and so does a
// crossing's row on how to solve it.
fn gap_for(app: App, rows: Size) -> Size {
  (heading_height, readings_height, help_height) = (1, Bank.all.size, 2)
  parts = [
    heading_height,
    picture.height,
    message_height,
    readings_height,
    hints.row_count,
    help_height,
  ]
  how_to_solve_height = if app.board.crossing is none { 0 } else { 1 }
  if parts.sum() + how_to_solve_height + parts.size - 1 <= rows { 1 } else { 0 }
}

fn heading(app: App) {
  best = if app.best is some(longest) { " · best {longest.length().with_commas()}" } else { "" }
  ui.row(gap: 1, () => {
    ui.label("THE SPACES HAVE MOVED", style: Style { bold: true }, width: :fill)
    ui.label("{app.board.river.length().with_noun("letter", "letters")}{best}")
  })
}

fn goal_line(puzzle: Crossing, word_count: Int) {
  ui.row(gap: 1, () => {
    ui.label("Goal \"{puzzle.goal}\"", style: Style { color: :cyan, bold: true }, width: :fill)
    ui.label("{word_count.with_noun("word", "words")} · par {puzzle.par.with_commas()}")
  })
}

fn river_picture(app: App) {
  // The timer's only job is to make the view run again.
  _ = ui.every("ripples", ripple_time)
  drift = ui.elapsed().ms() / ripple_time.ms()
  ui.canvas(height: :fixed(picture.height), (edit frame) => {
    picture.draw(edit frame, app.board.river, app.board.draft, drift)
  })
}

// Each bank gets half of the rows that are left, and shows its latest words if that's too few.
fn readings(river: River) {
  ui.with_size((columns, rows) => {
    for bank in Bank.all {
      title = "{bank.title} reads "
      reading = tui.Run { text: river.words_on(bank).join(" ") }
      lines = tui.wrap([reading], max(columns - title.size, 1))
      shown = lines.last_items(max(rows / 2, 1))
      ui.row(() => {
        ui.label(
          if shown.size < lines.size { "{bank.title}     … " } else { title },
          style: picture.bank_style(bank),
        )
        ui.text(shown.flat_map(line => line.map(run => run.text)).join(""), width: :fill)
      })
    }
  })
}

table outlook_label(outlook: Outlook) -> (Str, Style) {
  :finishes   => ("Finishes", Style { color: :cyan, bold: true })
  :open_water => ("Flows on", Style { color: :cyan })
  :narrows    => ("Ends soon", Style {})
  :no_finish  => ("Can't end", Style { dim: true })
  :solves     => ("Solves", Style { color: :cyan, bold: true })
  :shortest   => ("Shortest", Style { color: :cyan })
  :longer     => ("Longer", Style {})
  :no_way     => ("No way", Style { dim: true })
}

// Shows a row for each outlook, with the words that begin with the draft.
fn hint_rows(found: [Hint], outlooks: [Outlook], draft: Str) {
  title_width = 12
  ui.with_size(height: :fixed(outlooks.size), (columns, _) => {
    for outlook in outlooks {
      (title, style) = outlook_label(outlook)
      var matching = List<Str>()
      for hint in found {
        if hint.outlook == outlook and hint.word.starts_with(draft) { matching.push(hint.word) }
      }

      words = as_many_as_fit(matching, columns - title_width)
      ui.label("{title.pad_end(title_width)}{words}", style: style)
    }
  })
}

fn as_many_as_fit(words: [Str], width: Int) -> Text {
  if words.is_empty() { return "-" }
  var line = ""
  for index, word in words {
    left = words.size - index
    more = "+{left.with_commas()} more"
    needed = if left == 1 { word.size } else { word.size + 1 + more.size }
    if line.size + needed > width { return line + more }
    line.add(if left == 1 { word } else { "{word} " })
  }

  line
}

fn status_line(app: App) {
  bank = app.board.river.behind.title
  overhang = app.board.river.overhang
  match app.status() {
    :opening if app.would_erase_bring_back() =>
      ui.text("{bank} begins a new river. Backspace brings the last one back.")
    :opening => ui.text("{bank} begins. Type any word, and then Space or Enter.")
    :flowing => fitted_text(Style {}, width => {
      "{bank} is behind by {quoted(overhang, width)}. Type a whole word that fits, or → to fill it in."
    })
    :refused(reason) => fitted_text(Style { color: :red }, width => explanation(app, reason, width))
    :dead_end => fitted_text(Style { color: :red, bold: true }, width => {
      "Dead end: no listed word carries on from {quoted(overhang, width)}. Backspace takes a word back."
    })
    :finished(finish) => ui.text(finish_message(app, finish), style: Style {
      color: :cyan,
      bold: finish is not :missed,
    })
  }
}

// `wording` makes a message whose quotes are cut to a width. This shows the widest that fits in the
// rows that are left. If the screen is too small for even the narrowest, nothing is cut.
fn fitted_text(style: Style, wording: fn(Int) -> Text) {
  ui.with_size((columns, rows) => {
    var width = Int.max_value()
    if not fits(wording(width), columns, rows) and fits(wording(min_quote_width), columns, rows) {
      width = (columns * rows).partition_point(tried => fits(wording(tried), columns, rows)) - 1
    }

    ui.text(wording(width), style: style)
  })
}

fn fits(text: Str, columns: Size, rows: Size) -> Bool {
  tui.wrap([tui.Run { text }], columns).size <= rows
}

fn quoted(letters: Str, width: Int) -> Text { "\"{unicode.truncate(letters, width)}\"" }

fn finish_message(app: App, finish: Finish) -> Text {
  together = "The banks end together: {app.board.river.length().with_commas()} letters"
  match finish {
    :ordinary => "{together}, read two ways! Ctrl-N starts a new river."
    :missed => "{together}, but that missed the goal. Backspace takes a word back."
    :solved(over_par) => "Solved in {app.board.word_count().with_commas()} words, which is {score(over_par)}! {together}. Ctrl-P deals another crossing."
  }
}

fn score(over_par: Int) -> Text {
  if over_par == 0 { "par" } else { "{over_par.with_commas()} over par" }
}

fn explanation(app: App, reason: Refusal, quote_width: Int) -> Text {
  word = quoted(app.board.draft, quote_width)
  overhang = quoted(app.board.river.overhang, quote_width)
  match reason {
    :finished => "This river is finished."
    :other_letters => "{word} doesn't match the letters that stick out, {overhang}."
    :same_reading => "Both banks would read {word}. Try a longer or a shorter word."
    :unlisted => "{word} isn't in the word list. Press + to add it, or Esc to clear it."
  }
}

fn message(app: App) {
  notice = app.messages.notice else return status_line(app)
  height = if notice.hides_status() { message_height } else { 1 }
  ui.column(style: Style { color: :magenta }, () => {
    ui.with_size(
      height: :fixed(height),
      (columns, _) => notice_rows(notice, app.board.draft, columns),
    )
  })

  if not notice.hides_status() { ui.column(height: :fill, () => status_line(app)) }
}

fn notice_rows(notice: Notice, word: Str, columns: Size) {
  match notice {
    :skipped(line_count, first_line) => ui.text(
      "Words can only have the letters a to z, so entries were skipped on "
        + "{line_count.with_noun("line", "lines")} of your word file, starting at line "
        + "{first_line}. Type a word to begin."
    )
    :file_failed(:save, failure) => failed_change(word, "saved", failure, columns)
    :file_failed(:removal, failure) => failed_change(word, "removed", failure, columns)
    :question => row_about(word, "is one of your words. To remove it, press - again.", columns)
    :removed => row_about(word, "was removed from your words.", columns)
    :kept(reason) => row_about(word, why_kept(reason), columns)
    :undealt(reason) => ui.label(why_undealt(reason))
  }
}

fn row_about(word: Str, news: Str, columns: Size) {
  room = columns - "\"\" {news}".size
  ui.label("{quoted(word, max(room, 1))} {news}")
}

table why_kept(reason: WhyKept) -> Str {
  :built_in                             => "is built in, so it stays."
  :unlisted                             => "isn't listed, so there's nothing to remove."
  :in_crossing(is_dropped: false)       => "stays: it's in this crossing's river."
  :in_crossing(is_dropped: true)        => "stays: it's in the crossing that you left."
  :crossing_needs_it(is_dropped: false) => "stays: this crossing has no solution without it."
  :crossing_needs_it(is_dropped: true)  => "stays: the crossing that you left still needs it."
}

table why_undealt(reason: WhyUndealt) -> Str {
  :mid_river => "This river isn't finished, so press Ctrl-N first."
  :none_left => "Your word list leaves no other crossing to deal."
}

// If it doesn't all fit, the reason gets a row of its own. The path is shortened before the word.
fn failed_change(word: Str, verb: Str, failure: io.Error, columns: Size) {
  advice = own_words.advice(failure)
  whole = "\"{word}\" couldn't be {verb}: {failure}{advice}"
  room = columns - "\"\" couldn't be {verb}: \"\":".size

  // Shortening needs a column for each ellipsis.
  if fits(whole, columns, message_height) or room < 2 { return ui.text(whole) }

  short_word = unicode.truncate(word, room - 1)
  path = "{system.unquoted_line(failure.path)}"
  short_path = unicode.truncate_start(path, room - short_word.char_count())
  ui.label("\"{short_word}\" couldn't be {verb}: \"{short_path}\":")
  ui.label("{failure.reason}{advice}")
}
