// Draws the river, with each bank's words standing on its shore.
//
//            ╭───┬─────────╮
//     North  │n o│t a b l e│
//     ───────┴───┴─────────┴──────
//      ~   ~  N O T a b l e   ~  ~
//     ───────┬─────┬──────────────
//     South ▸│n o t│a b l e
//            ╰─────╯
import extra/tui { Frame, Style }
import ./river { Bank, River }
import ./rules

pub const height = 7

const label_width = 7
const water_row = 3
const water = Style { color: :cyan, background: :blue }
const afloat = Style { ..water, color: :numbered(15) }
const ripples = "~   ~~      ~    ~~~       ~  ~      "

// How many letters of open river are kept in view past the cursor and the overhang.
const look_ahead = 4

// `outer` and `shore` are the rows on either side of the letters. `corners` has the outer row's
// marks for the first word break, those in the middle, and the last.
data Side { outer: Int, letters: Int, shore: Int, corners: [Str; 3], shore_mark: Str }

table side_of(bank: Bank) -> Side {
  :north => Side { outer: 0, letters: 1, shore: 2, corners: ["╭", "┬", "╮"], shore_mark: "┴" }
  :south => Side { outer: 6, letters: 5, shore: 4, corners: ["╰", "┴", "╯"], shore_mark: "┬" }
}

pub table bank_style(bank: Bank) -> Style {
  :north => Style { color: :green }
  :south => Style { color: :yellow }
}

// `drift` is how many columns the ripples have moved downstream.
pub fn draw(edit frame: Frame, river: River, draft: Str, drift: Int) {
  var stretch = Frame.new((max(frame.columns - label_width, 0), height))
  origin = -2 * first_in_view(river, draft, stretch.columns / 2)
  draw_scenery(edit frame, drift)
  draw_scenery(edit stretch, drift - label_width)
  draw_current(edit stretch, origin, river)
  for bank in Bank.all {
    marker = if bank == river.behind and not river.is_finished() { " ▸" } else { "" }
    frame.put(0, side_of(bank).letters, "{bank.title}{marker}", bank_style(bank))
    draw_words(edit stretch, origin, bank, river)
  }

  if not river.is_finished() {
    start = origin + 2 * river.length() + 1
    draw_draft(edit stretch, start, river, draft)
    frame.cursor = (label_width + start + 2 * draft.size, side_of(river.behind).letters)
  }

  frame.put_frame(label_width, 0, stretch)
}

// Scrolls to the end of the river, but never so far that the cursor is lost.
fn first_in_view(river: River, draft: Str, room: Int) -> Int {
  spec typed_to = rules.length(river.north, river.south) + draft.size
  spec sticks_out_to = rules.length(river.north, river.south) + river.overhang.size
  claim 0 <= result <= typed_to
  claim if room >= 1 { typed_to < result + room }

  // The end of the overhang is in view too if there's room, and a short river is shown whole.
  claim if sticks_out_to - typed_to < room { sticks_out_to < result + room }
  claim if max(typed_to, sticks_out_to) + look_ahead <= room { result == 0 }

  cursor = river.length() + draft.size
  end = river.length() + max(draft.size, river.overhang.size)
  (end + look_ahead - room).clamp(0, cursor)
}

fn draw_scenery(edit frame: Frame, drift: Int) {
  for column in 0..frame.columns {
    at = (column - drift).floor_mod(ripples.size)
    frame.put(column, water_row, ripples[at..at + 1], water)
  }

  for bank in Bank.all {
    frame.put(0, side_of(bank).shore, "─".repeat(frame.columns), bank_style(bank))
  }
}

// The water has the letters with no breaks, in capitals once both banks have read them.
fn draw_current(edit frame: Frame, origin: Int, river: River) {
  agreed = river.words_on(river.behind).join("")
  if not river.overhang.is_empty() {
    frame.put(origin + 2 * agreed.size, water_row, " {spaced(river.overhang)} ", afloat)
  }

  if not agreed.is_empty() {
    bright = Style { ..afloat, bold: true }
    frame.put(origin, water_row, " {spaced(agreed.upper_ascii())} ", bright)
  }
}

fn draw_words(edit frame: Frame, origin: Int, bank: Bank, river: River) {
  side = side_of(bank)
  style = bank_style(bank)
  [first, middle, last] = side.corners
  var column = origin
  for index, word in river.words_on(bank) {
    line = "─".repeat(2 * word.size - 1)
    frame.put(column, side.outer, "{if index == 0 { first } else { middle }}{line}{last}", style)
    frame.put(column, side.letters, "│{spaced(word)}│", style)
    frame.put(column + 1, side.letters, spaced(word), Style { bold: true })
    frame.put(column, side.shore, "{side.shore_mark}{line}{side.shore_mark}", style)
    column += 2 * word.size
  }
}

// The draft is typed over a faint copy of the overhang. A letter that differs is set back from the
// shore, so that the banks never show different letters.
fn draw_draft(edit frame: Frame, start: Int, river: River, draft: Str) {
  side = side_of(river.behind)
  frame.put(start, side.letters, spaced(river.overhang), Style { dim: true })
  for index, letter in draft.bytes {
    column = start + 2 * index
    if river.overhang.get(index) is some(wanted) and wanted != letter {
      frame.put(column, side.outer, "{Char(letter)}", Style { color: :red, strike: true })
    } else {
      typed = Style { ..bank_style(river.behind), bold: true, underline: true }
      frame.put(column, side.letters, "{Char(letter)}", typed)
    }
  }
}

// Each letter has a column on either side of it, where a word break can go.
fn spaced(letters: Str) -> Text { letters.bytes.map(letter => "{Char(letter)}").join(" ") }
