// Runs the real view with no terminal, for the tests. They have to provide a fake disk.
import io
import system
import extra/term_ui as ui
import extra/tui
import ./app { App }
import ./built_in
import ./helpers { list_of }
import ./view
import ./words { WordList }

pub const backspace = "\x7f"
pub const escape = "\x1b"
pub const right = "\x1b[C"
pub const ctrl_n = "\x0e"
pub const ctrl_p = "\x10"

// What a terminal sends for a paste.
pub fn pasted(text: Str) -> Text { "\x1b[200~{text}\x1b[201~" }

// Every key of one byte, some longer ones that the game uses or doesn't know, and some pastes.
pub fn all_keys() -> List<Text> {
  sequences = ["[C", "[D", "[A", "[Z", "[3~", "OP", "OM", "[1;5C", "[E", "[99~"]
  List.filled_by(128, code => "{Char(u8(code))}")
    + sequences.map(rest => "\x1b{rest}")
    + ["", "-", "--", "- ", "s"].map(text => pasted(text))
    + ["é", "–"]
}

pub const usual_size = (80, 24)
pub const smallest_size = (80, 20)  // on which everything has to fit

// A game, and the screen that it showed after the last keys.
pub data Game {
  app: App,
  size: (Int, Int) = usual_size,
  file: Text = "mine.txt",
  screen: Text = "",
}

const few_words = list_of("a able an at no not notable on ton tab table")

pub fn Game.new(listed: WordList = few_words) -> Game { Game { app: App.new(listed) } }

// Saves the word file, and lists its words beside the built-in ones.
pub fn Game.with_own_words(contents: Str) -> Game {
  io.save("mine.txt", contents)
  Game.new(built_in.list().union(list_of(contents)))
}

pub fn Game.sized(take self, size: (Int, Int)) -> Game { Game { ..self, size } }

pub fn Game.saving_to(take self, file: Str) -> Game { Game { ..self, file } }

pub fn Game.in_crossing(take self, from: Str, to: Str) -> Game {
  @app.start_crossing(from, to)
  self
}

// This leaves the caller's game as it was, so a test can try several keys from one place.
pub fn Game.after(take self, keys: Str) -> Game {
  var session = ui.Session.new(@size)
  @screen = render(edit session, edit @app, keys, @file).text()
  self
}

pub fn Game.shows(self, text: Str) -> Bool { @screen.contains(text) }

pub fn Game.expect_all(self, wanted: [Str]) { expect wanted.filter(text => not @shows(text)) == [] }

// The two rows of the message, where they are in an ordinary river on a screen of the usual size.
pub fn Game.message(self) -> List<Str> { @screen.lines()[10..12].map(row => row.trim()) }

// Presses the keys, and returns the frame that follows.
pub fn render(
  edit session: ui.Session,
  edit app: App,
  keys: Str,
  file: Str = "mine.txt",
) -> tui.Frame {
  session.send_keys(keys, uses_alt: false)
  session.render((edit provider) => with ui.View = edit provider {
    view.show(edit app, :named(system.any_path(file)))
  })
}
