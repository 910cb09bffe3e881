// The words of the instructions and the messages, and how a message is cut to fit.
import io
import system
import unicode
import extra/tui
import ./app { App }
import ./board { Board, Finish }
import ./messages { FileChange, Notice, Status, WhyKept, WhyUndealt }
import ./own_words
import ./river { Refusal }

pub const how_to_play = """
  Two countries read the same river of letters, but put the spaces in different places. Type a word for the bank that's behind. Letters that stick out begin the other bank's next word. The river ends as soon as both banks break together, so keep them apart for as long as you can.

  To see it work, type: no not table able
  For a puzzle with a goal and a par, press Ctrl-P.
  """

pub const how_to_solve =
  "To solve it, finish the river with the goal as the last word of either bank."

// The river's status

const min_quote_width = 5  // All that a dead end's message can spare on one row of 80 columns.

// If the screen is too small for even the narrowest quotes, nothing is cut.
pub fn of_status(status: Status, app: App, columns: Size, rows: Size) -> Text {
  width = widest_quote(columns, rows, min_quote_width, tried => status_text(status, app, tried))
  status_text(status, app, width else uncut)
}

fn status_text(status: Status, app: App, quote_width: Int) -> Text {
  bank = app.board.river.behind.title
  overhang = app.board.river.overhang
  match status {
    :opening if app.would_erase_bring_back() =>
      "{bank} begins a new river. Backspace brings the last one back."
    :opening => "{bank} begins. Type any word, and then Space or Enter."
    :flowing => "{bank} is behind by {quoted(overhang, quote_width)}. Type a whole word that fits, or → to fill it in."
    :refused(reason) => explanation(app.board, reason, quote_width)
    :dead_end => "Dead end: no listed word carries on from {quoted(overhang, quote_width)}. Backspace takes a word back."
    :finished(finish) => finish_message(app.board, finish)
  }
}

fn finish_message(board: Board, finish: Finish) -> Text {
  together = "The banks end together: {board.river.length().with_commas()} letters"
  match finish {
    :ordinary => "{together}, read two ways! Ctrl-N starts a new river."
    :missed => "{together}, but that missed the goal. Backspace takes a word back."
    :solved(over_par) => "Solved in {board.word_count().with_commas()} words, which is {score(over_par)}! {together}. Ctrl-P deals another crossing."
  }
}

fn score(over_par: Int) -> Text {
  if over_par == 0 { "par" } else { "{over_par.with_commas()} over par" }
}

fn explanation(board: Board, reason: Refusal, quote_width: Int) -> Text {
  word = quoted(board.draft, quote_width)
  overhang = quoted(board.river.overhang, quote_width)
  match reason {
    :finished => "This river is finished."
    :other_letters => "{word} doesn't match the letters that stick out, {overhang}."
    :same_reading => "Both banks would read {word}. Try a longer or a shorter word."
    :unlisted => "{word} isn't in the word list. Press + to add it, or Esc to clear it."
  }
}

// Notices

// A paragraph wraps, but a row that's too long loses its end.
pub type Passage = paragraph(Text) | rows(List<Text>)

pub fn of_notice(notice: Notice, draft: Str, columns: Size, rows: Size) -> Passage {
  match notice {
    :skipped(line_count, first_line) => :paragraph(
      "Words can only have the letters a to z, so entries were skipped on "
        + "{line_count.with_noun("line", "lines")} of your word file, starting at line "
        + "{first_line}. Type a word to begin."
    )
    :file_failed(change, failure) => failed_change(draft, change, failure, columns, rows)
    :question => row_about(draft, "is one of your words. To remove it, press - again.", columns)
    :removed => row_about(draft, "was removed from your words.", columns)
    :kept(reason) => row_about(draft, why_kept(reason), columns)
    :undealt(reason) => :rows([why_undealt(reason)])
  }
}

table why_kept(reason: WhyKept) -> Str {
  :built_in                             => "is built in, so it stays."
  :unlisted                             => "isn't listed, so there's nothing to remove."
  :in_crossing(is_dropped: false)       => "stays: it's in this crossing's river."
  :in_crossing(is_dropped: true)        => "stays: it's in the crossing that you left."
  :crossing_needs_it(is_dropped: false) => "stays: this crossing has no solution without it."
  :crossing_needs_it(is_dropped: true)  => "stays: the crossing that you left still needs it."
}

table why_undealt(reason: WhyUndealt) -> Str {
  :mid_river => "This river isn't finished, so press Ctrl-N first."
  :none_left => "Your word list leaves no other crossing to deal."
}

fn row_about(word: Str, news: Str, columns: Size) -> Passage {
  width = widest_quote(columns, 1, ellipsis_width, tried => about(word, news, tried))
  :rows([about(word, news, width else ellipsis_width)])
}

fn about(word: Str, news: Str, quote_width: Int) -> Text { "{quoted(word, quote_width)} {news}" }

// If it doesn't all fit, the reason gets a row of its own.
fn failed_change(
  word: Str,
  change: FileChange,
  failure: io.Error,
  columns: Size,
  rows: Size,
) -> Passage {
  news = if change is :save { "couldn't be saved:" } else { "couldn't be removed:" }
  advice = own_words.advice(failure)
  whole = "{about(word, news, uncut)} {failure}{advice}"
  if fits(whole, columns, rows) { return :paragraph(whole) }

  // The word may take all of its row but the path's ellipsis, and the path gets what's left.
  word_width = widest_quote(columns, 1, ellipsis_width, tried => {
    with_path(about(word, news, tried), "…")
  }) else return :paragraph(whole)

  start = about(word, news, word_width)
  left = columns - with_path(start, "").char_count()
  path = unicode.truncate_start("{system.unquoted_line(failure.path)}", left)
  :rows([with_path(start, path), "{failure.reason}{advice}"])
}

fn with_path(start: Str, path: Str) -> Text { "{start} \"{path}\":" }

// Making room

const uncut = Int.max_value()
const ellipsis_width = 1

// `wording` makes a message whose quotes are cut to a width. This returns the widest with which it
// fits, or none if even `min_width` is too wide.
fn widest_quote(columns: Size, rows: Size, min_width: Size, wording: fn(Int) -> Text) -> Int? {
  if fits(wording(uncut), columns, rows) { return uncut }
  if not fits(wording(min_width), columns, rows) { return none }
  (columns * rows).partition_point(width => fits(wording(width), columns, rows)) - 1
}

fn fits(text: Str, columns: Size, rows: Size) -> Bool {
  tui.wrap([tui.Run { text }], columns).size <= rows
}

fn quoted(letters: Str, width: Int) -> Text { "\"{unicode.truncate(letters, width)}\"" }
